// What the parent can do to the open sum. session/address.stet says which sum that is, and
// session/saving.stet holds its `work` and `trouble`.
import browser
import router
import storage
import extra/undo
import ./attempt { Attempt, Trouble }
import ./hint
import ./lessons { Lesson }
import ./mat { Move }
import ./paper { Mark }
import ./practice { PracticeSet }
import ./problem { Problem }
import ./progress
import ./shelf { Shelf }
import ./slips
import ./typing { Typing }
import ./work { Act, Work }

part session/address
part session/saving

// What Undo brings back: the work as it was, and any trouble that Start over then cleared.
pub data UndoStep { work: Work, cleared: Trouble = Trouble {} }
pub var history = undo.History<UndoStep>.new()

var typing = Typing()
pub live being_typed = @typing.unentered

// The newest change, if it was a move of the blocks, for the page to animate and talk about.
pub var latest_move: Move? = none

pub var wants_hints = false

// The hint is worked out afresh after every change, so it can't be left over from an earlier mat.
pub live hinted: Act? = if @wants_hints { hint.next_act(@work) } else { none }
pub live is_done = hint.is_done(@work)

pub fn toggle_hints() { @wants_hints = not @wants_hints }

pub fn follow_hint() {
  tell_typing(:show_me)
  act = copy @hinted else return
  carry_out(act)
  add_trouble(Trouble { show_me_steps: 1 })
}

// Does something that the parent did by hand. Any mark but a number is judged at once.
pub fn perform(act: Act) {
  mark: Mark? = if act is :pencil(stroke) { @work.paper.target(stroke) } else { none }
  tell_typing(:turn_to(mark))
  carry_out(act)
  if number_written_by(act) is some(number) { tell_typing(:digit_key(number)) } else { judge(mark) }
}

// typing.stet says what each event does to a number that's being typed.
pub fn tell_typing(event: typing.Event) { judge(@typing.hear(event)) }

fn number_written_by(act: Act) -> Mark? {
  if act is :pencil(stroke) and stroke.is_number() { @work.paper.target(stroke) } else { none }
}

fn judge(made: Mark?) {
  if made is some(mark) and slips.slip_of(@work, mark) is some(slip) {
    add_trouble(Trouble { slips: [slip] })
  }
}

fn add_trouble(more: Trouble) {
  @trouble = @trouble.plus(more)
  save()
}

fn carry_out(act: Act) {
  before = copy @work
  @work.apply(act)
  if @work == before { return }
  written = number_written_by(act)
  if @typing.begins_undo_step(written) { @history.record(UndoStep { work: before }) }
  @latest_move = if act is :hand(move) { move } else { none }
  save()
}

pub fn step_back() {
  var step = UndoStep { work: @work }
  if not @history.undo(edit step) { return }
  replace_work(step.work)
  @trouble = @trouble.plus(step.cleared)
  save()
}

pub fn start_over() {
  tell_typing(:start_over)
  @history.record(UndoStep { work: @work, cleared: @trouble })
  replace_work(Work(@work.problem))
  @trouble = Trouble {}
  save()
}

// Goes on from saved work, which this tab's Undo knows nothing of.
fn take_up(take kept: Attempt) {
  replace_work(kept.work)
  @trouble = kept.trouble
  @history.clear()
}

fn replace_work(take next: Work) {
  @typing.follow(@work.paper, next.paper)
  @work = next
  @latest_move = none
}
