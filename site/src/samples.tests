// Short ways for tests to describe a piece of work.
import ./mat { Move }
import ./places { Number, Place }
import ./problem { Problem }
import ./work { Act, Work }

pub fn moved(start: Number, away: Number, moves: [Move]) -> Work {
  Work(Problem { start, away }).after(moves.map(move => Act.hand(move)))
}

// Crosses out and rewrites a column's top number, once for each of `numbers`.
pub fn rewriting(place: Place, numbers: [Number]) -> List<Act> {
  var acts = List<Act>()
  for level, number in numbers {
    acts.push(:pencil(:cross_out(place)))
    acts.push(:pencil(:rewrite(place, level, number)))
  }

  acts
}

// The ways to write a column that both gives a block to its right and gets ten from its left.
pub type Habit = give_first | get_first | both_at_once

// The crossings-out and new numbers that a teacher would write above a column. They're worked out
// from the sum alone.
pub fn school_marks(problem: Problem, place: Place, habit: Habit) -> List<Act> {
  digit = problem.start / place.worth % 10
  given = if problem.start % place.worth < problem.away % place.worth { 1 } else { 0 }
  gotten = if digit - given < problem.away / place.worth % 10 { 10 } else { 0 }
  var numbers = List<Number>()
  if given > 0 and gotten > 0 {
    if habit == :give_first and digit > 0 { numbers.push(digit - given) }
    if habit == :get_first { numbers.push(digit + gotten) }
  }

  if given > 0 or gotten > 0 { numbers.push(digit + gotten - given) }
  rewriting(place, numbers)
}

pub fn right_digit(problem: Problem, place: Place) -> Act {
  :pencil(:answer(place, (problem.start - problem.away) / place.worth % 10))
}

// What a wandering parent might do. The numbers are near those on the mat, so that many of the
// marks find partners.
pub type Whim =
  | split(Place)
  | join(Place)
  | remove(Place)
  | put_back(Place)
  | cross_out(Place)
  | rewrite(Place, Miscount)
  | answer(Place, Miscount)
  | pay_back(Place)
  | uncross(Place)

// How far a written number is from the count on the mat.
pub table Miscount | error: Int {
  exact            | 0
  one_less         | -1
  one_more         | 1
  nine_more        | 9
  ten_more         | 10
}

pub fn wander(problem: Problem, whims: [Whim]) -> Work {
  var work = Work(problem)
  for whim in whims { work = work.after(acts_of(work, whim)) }
  work
}

fn acts_of(work: Work, whim: Whim) -> List<Act> {
  match whim {
    :split(place) => [:hand(:split(place))]
    :join(place) => [:hand(:join(place))]
    :remove(place) => [:hand(:remove(place, 1))]
    :put_back(place) => [:hand(:put_back(place, 1))]
    :cross_out(place) => [:pencil(:cross_out(place))]
    :rewrite(place, miscount) => {
      level = work.paper.column(place).rewrites.size
      [
        :pencil(:cross_out(place)),
        :pencil(:rewrite(place, level, (work.mat.held(place) + miscount.error).abs())),
      ]
    }
    :answer(place, miscount) => [
      :pencil(:answer(place, (work.mat.remaining.at(place) + miscount.error).abs())),
    ]
    :pay_back(place) => [:pencil(:pay_back(place))]
    :uncross(place) => [:pencil(:erase(:crossing(place, 0)))]
  }
}
