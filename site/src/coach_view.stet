// The strip above the desk that talks to the parent.
import icons { Icon }
import ./coach
import ./lessons
import ./note_view { NoteButton }
import ./session

pub view CoachView() {
  live speech = if session.hinted is some(act) {
    coach.advice(session.work, act)
  } else {
    coach.commentary(session.work, session.latest_move)
  }

  <section
    class="coach"
    class.hinting={session.hinted is not none}
    class.done={session.is_done}
    aria-label="Coach"
    tabindex="-1"
  >
    <div role="status">
      <p class="lead">{@speech.lead}</p>
      <p class="say"><span class="cue">"Say"</span>" "<q>{@speech.say}</q></p>
    </div>
    <div class="buttons">
      if not session.is_done {
        <HintButtons/>
      } else if session.set is none {
        <OnwardButtons/>
      } else if session.next_sum() is some(next) {
        <button class="primary" on.click={session.pick(next)}>"Next sum"</button>
      } else {
        <NoteButton class="primary"/>
      }
    </div>
  </section>
}

view HintButtons() {
  if session.wants_hints {
    <button class="primary" on.click={session.follow_hint()}>"Show me"</button>
  }
  <button class.primary={not session.wants_hints} on.click={session.toggle_hints()}>
    <Icon name={icons.lightbulb}/>
    if session.wants_hints { "Hide hints" } else { "Hint" }
  </button>
}

view OnwardButtons() {
  live problem = session.work.problem

  <button on.click={session.go_to(lessons.similar(@problem, Random.below(1_000_000)))}>
    "Another like it"
  </button>
  if lessons.lesson_of(@problem).next() is some(next) {
    <button class="primary" on.click={session.go_to(next.example())}>"Try a harder one"</button>
  }
}
