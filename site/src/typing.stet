// The life of a number that's being typed on the paper.
//
// It begins with the first key that writes a digit, and is on the paper from then on. But it may be
// only the 1 of a 13, so two things wait:
//
// - It isn't judged for a slip until it's *entered*.
// - Its keys go into one Undo step, until that step *ends*.
//
// Neither follows from the other. Enter enters the number and leaves its step open, and emptying
// the field ends the step and enters nothing.
import ./paper { Mark, Paper }

pub type Typing { pub readonly unentered: Mark? = none, undo_step: StepState = :ended }

// A step is paused while the parent looks at another tab, window or app.
type StepState = open(number: Mark) | paused(number: Mark) | ended

pub fn Typing.new() -> Typing { Typing {} }

pub type Event =
  | come_to_field
  | digit_key(number: Mark)  // A key has left a number in its field, even by deleting a digit.
  | enter_key
  | look_away
  | leave_field
  | turn_to(mark: Mark?)  // The parent is about to change this mark by hand, or else the mat.
  | show_me
  | start_over
  | leave_sum

// Returns the number that this event enters, if any, which is to be judged as the work now stands.
pub fn Typing.hear(edit self, event: Event) -> Mark? {
  match event {
    :digit_key(number) => @unentered = number
    :enter_key => return @enter()
    :show_me => @undo_step = :ended

    // A touch screen may leave the focus in a field that the parent has finished with.
    :turn_to(mark) => if mark != @unentered { return @enter() }
    :leave_field | :start_over | :leave_sum => {
      @undo_step = :ended
      return @enter()
    }

    // Each visit to a field has its own step, but a look at another window doesn't end the visit.
    :look_away => if @undo_step is :open(number) { @undo_step = :paused(number) }
    :come_to_field => @undo_step = if @undo_step is :paused(number) {
      :open(number)
    } else {
      :ended
    }
  }

  none
}

fn Typing.enter(edit self) -> Mark? { @unentered.take() }

// Hears of each change to the work, by hand or by Show me, and says whether it needs a new Undo
// step. `written` is the number that it wrote. Any other change is a whole step by itself.
pub fn Typing.begins_undo_step(edit self, written: Mark?) -> Bool {
  goes_on = @undo_step is :open(number) | :paused(number) and written == number
  @undo_step = if written is some(number) { :open(number) } else { :ended }
  not goes_on
}

// Hears that the paper has been replaced, as by Undo or another tab. If that changed the number,
// what's left there isn't the parent's to enter.
pub fn Typing.follow(edit self, before: Paper, after: Paper) {
  @undo_step = :ended
  if @unentered is some(mark) and after.number(mark) != before.number(mark) { @unentered = none }
}
