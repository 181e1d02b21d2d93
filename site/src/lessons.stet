// The kinds of sum, from easiest to hardest.
import random
import ./places { Number, Place }
import ./problem { Problem }

pub table Lesson   | title: Str         | about: Str                         | start: Number | away: Number {
  no_trade         | "No trading"       | "Every column has enough."         | 568           | 243
  one_trade        | "One trade"        | "One column runs short."           | 2342          | 1127
  two_trades       | "Two trades"       | "Make them in either order."       | 532           | 278
  three_trades     | "Three trades"     | "Even a thousand gets broken."     | 4231          | 1756
  across_zero      | "Across a zero"    | "There's no ten to break."         | 403           | 168
  across_two_zeros | "Across two zeros" | "Go all the way to the thousands." | 3002          | 1457
}

pub fn Lesson.example(self) -> Problem { Problem { start: @start, away: @away } }

pub fn Lesson.next(self) -> Lesson? { Lesson.all.get(Int(self) + 1) }

pub fn lesson_of(problem: Problem) -> Lesson {
  // A column has a block broken if the columns to its right are worth less than is taken from them.
  broken = Place.all.filter(place => problem.start % place.worth < problem.away % place.worth)
  kind(broken.size, broken.count(place => problem.top_digit(place) == 0))
}

table kind(trades: Int, zeros: Int) -> Lesson {
  _ | 2 => :across_two_zeros
  _ | 1 => :across_zero
  0 | _ => :no_trade
  1 | _ => :one_trade
  2 | _ => :two_trades
  _ | _ => :three_trades
}

// Another sum of the same kind, whose top number has as many digits.
pub fn similar(problem: Problem, seed: Int) -> Problem {
  claim result != problem and lesson_of(result) == lesson_of(problem)

  least = problem.columns()[0].worth
  var rng = random.new(seed)
  loop {
    start = least + rng.below(9 * least)
    other = Problem { start, away: 1 + rng.below(start) }
    if other != problem and lesson_of(other) == lesson_of(problem) { return other }
  }
}
