// What the parent can do to the open sum. session/address.stet says which sum that is, and
// session/saving.stet holds its `work` and `trouble`.
import browser
import router
import storage
import extra/undo
import ./attempt { Attempt, Trouble }
import ./hint
import ./lessons { Lesson }
import ./paper { Mark }
import ./practice { PracticeSet }
import ./problem { Problem }
import ./progress
import ./shelf { Shelf }
import ./slips
import ./work { Act, Work }

part session/address
part session/saving

// What Undo brings back: the work as it was, and any trouble that Start over then cleared.
pub data UndoStep { work: Work, cleared: Trouble = Trouble {} }
pub var history = undo.History<UndoStep>.new()

// A number that's on the paper, but isn't judged yet, since it may be the 1 of a 13.
pub var being_typed: Mark? = none

// What has just been done, for the page to animate and talk about.
pub var latest: Act? = none

pub var wants_hints = false

// The hint is worked out afresh after every change, so it can't be left over from an earlier mat.
pub live hinted: Act? = if @wants_hints { hint.next_act(@work) } else { none }
pub live is_done = hint.is_done(@work)

fn take_up(take kept: Attempt) {
  replace_work(kept.work)
  @trouble = kept.trouble
  @history.clear()
  @latest = none
}

// If this changes the number that's being typed, what's left there isn't the parent's to enter.
fn replace_work(take next: Work) {
  if @being_typed is some(mark) and next.paper.number(mark) != @work.paper.number(mark) {
    @being_typed = none
  }

  @work = next
}

pub fn toggle_hints() { @wants_hints = not @wants_hints }

pub fn follow_hint() {
  finish_number()
  act = copy @hinted else return
  carry_out(act)
  add_trouble(Trouble { show_me_steps: 1 })
}

// Does something that the parent did by hand.
pub fn perform(act: Act) {
  mark: Mark? = if act is :pencil(stroke) { @work.paper.target(stroke) } else { none }

  // A touch screen may leave the focus in a field, though the parent has gone on to something else.
  if mark != @being_typed { enter_number() }
  carry_out(act)
  if act is :pencil(stroke) and stroke.is_number() { @being_typed = mark } else { judge(mark) }
}

pub fn enter_number() { judge(@being_typed.take()) }

fn judge(made: Mark?) {
  if made is some(mark) and slips.slip_of(@work, mark) is some(slip) {
    add_trouble(Trouble { slips: [slip] })
  }
}

fn add_trouble(more: Trouble) {
  @trouble = @trouble.plus(more)
  save()
}

fn carry_out(act: Act) {
  before = copy @work
  @work.apply(act)
  if @work == before { return }
  if not is_retyping(act) { @history.record(UndoStep { work: before }) }
  note_change(act)
}

// The keystrokes of one number are undone together.
fn is_retyping(act: Act) -> Bool {
  (some(:pencil(earlier)), :pencil(stroke)) = (@latest, act) else return false
  earlier.is_number()
    and stroke.is_number()
    and @work.paper.target(earlier) == @work.paper.target(stroke)
}

// Whatever is written next is a step of its own for Undo, even in the same field.
pub fn finish_number() {
  if @latest is some(:pencil(_)) { @latest = none }
}

pub fn step_back() {
  var step = UndoStep { work: @work }
  if not @history.undo(edit step) { return }
  replace_work(step.work)
  @trouble = @trouble.plus(step.cleared)
  note_change(none)
}

pub fn start_over() {
  enter_number()
  @history.record(UndoStep { work: @work, cleared: @trouble })
  @work = Work(@work.problem)
  @trouble = Trouble {}
  note_change(none)
}

fn note_change(act: Act?) {
  @latest = act
  save()
}
