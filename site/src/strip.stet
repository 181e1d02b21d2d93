// The strip that shows how far each sum of a set has got.
import icons { Icon }
import ./note_view { NoteButton }
import ./progress
import ./session

pub view Strip() {
  // A long set scrolls sideways.
  task show_open_sum {
    restart on session.work.problem

    Window.scroll_into_view("sum-{session.work.problem.slug()}")
  }

  <section class="strip" aria-label="Practice set">
    <p class="summary" role="status">{progress.summary(session.attempts)}</p>
    <ol>
      for attempt in session.attempts key attempt.work.problem {
        problem = attempt.work.problem
        state = progress.state_of(attempt)
        <li id="sum-{problem.slug()}">
          <button
            class="plain pick {state.name}"
            aria-label="{problem.title()}: {state.words}"
            aria-current={if problem == session.work.problem { "true" }}
            on.click={session.pick(problem)}
          >
            <b>{problem.title()}</b>
            <small>
              if state == :done { <Icon name={icons.check}/> }{state.words}
            </small>
          </button>
        </li>
      }
    </ol>
    <NoteButton/>
  </section>
}
