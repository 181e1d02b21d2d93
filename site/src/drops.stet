// What it means to drop a block somewhere.
import ./mat { Mat, Move }
import ./places { Place }
import ./story

pub type Target = column(Place) | tray
pub type Outcome = move(Move) | refused(why: Text) | nothing

pub fn outcome(mat: Mat, from: Place, target: Target?) -> Outcome {
  match target {
    some(:tray) => :move(:remove(from, 1))
    some(:column(to)) if to == from.smaller() => :move(:split(from))
    some(:column(to)) if to == from.larger() and mat.allows(:join(from)) => :move(:join(from))
    some(:column(to)) if to == from.larger() =>
      :refused("It takes {from.amount(10)} to make a {to.one}.")
    some(:column(to)) if to != from => :refused("Blocks trade one column at a time.")
    else => :nothing
  }
}

// The words that go with a block while it's carried.
pub fn Outcome.caption(self) -> Text? {
  match self {
    :move(:split(place)) => "Break into {story.received(:split(place))}"
    :move(:join(place)) => "Join {place.amount(10)}"
    :move(_) => "Take away"
    :refused(why) => why
    :nothing => none
  }
}

expect outcome(Mat(403), :hundreds, Target.column(:ones))
  == :refused("Blocks trade one column at a time.")

expect outcome(Mat(403), :ones, Target.column(:tens)) == :refused("It takes 10 ones to make a ten.")
expect outcome(Mat(403), :ones, Target.column(:ones)) == :nothing
