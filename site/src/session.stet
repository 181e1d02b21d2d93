// The sum that's on the page.
import extra/undo
import ./hint
import ./problem { Problem }
import ./work { Act, Work }

pub var work = Work(Problem { start: 342, away: 127 })
pub var history = undo.History<Work>.new()

// What has just been done, for the page to animate and talk about.
pub var latest: Act? = none

pub var wants_hints = false

// The hint is worked out afresh after every change, so it can't be left over from an earlier mat.
pub live hinted: Act? = if @wants_hints { hint.next_act(@work) } else { none }
pub live is_done = hint.is_done(@work)

pub fn toggle_hints() { @wants_hints = not @wants_hints }

pub fn follow_hint() {
  if @hinted is some(act) { perform(act) }
}

pub fn perform(act: Act) {
  before = copy @work
  @work.apply(act)
  if @work == before { return }
  if not is_retyping(act) { @history.record(before) }
  @latest = act
}

// The keystrokes of one number are undone together.
fn is_retyping(act: Act) -> Bool {
  (some(:pencil(earlier)), :pencil(stroke)) = (@latest, act) else return false
  earlier.is_number()
    and stroke.is_number()
    and @work.paper.target(earlier) == @work.paper.target(stroke)
}

pub fn step_back() {
  @history.undo(edit @work)
  @latest = none
}

pub fn start_over() {
  @history.record(@work)
  @work = Work(@work.problem)
  @latest = none
}
