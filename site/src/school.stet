// What a teacher would call right on the paper. It's judged from the sum alone, so the claims that
// use it share nothing with the mat or the pairing.
import ./paper { Mark, Paper }
import ./places { Number, Place, digits }
import ./problem { Problem }

spec fn digit(number: Int, place: Place) -> Int { number / place.worth % 10 }

// In each column, the top number less the bottom digit is the answer's digit, and that's written
// unless it's a zero at the front. No top number is left crossed out, and nothing is paid back.
pub spec fn is_correct_sum(problem: Problem, paper: Paper) -> Bool {
  every place: Place { is_correct_column(problem, paper, place) }
}

pub spec fn is_correct_column(problem: Problem, paper: Paper, place: Place) -> Bool {
  column = paper.column(place)
  answer = problem.start - problem.away
  top = column.rewrites.last() else digit(problem.start, place)
  may_be_blank = place != :ones and answer < place.worth
  top - digit(problem.away, place) == digit(answer, place)
    and (column.answer == digit(answer, place) or (column.answer is none and may_be_blank))
    and not column.is_top_crossed
    and not column.is_paid_back
}

// Whether this mark, and any under it, could be part of the school's sum.
pub spec fn is_right(problem: Problem, paper: Paper, mark: Mark) -> Bool {
  match mark {
    :crossing(place, level) => {
      crossed = paper.column(place).rewrites.get(level - 1) else digit(problem.start, place)
      are_school_numbers(problem, paper, place, level) and crossed != last_number(problem, place)
    }
    :rewrite(place, level) => are_school_numbers(problem, paper, place, level + 1)
    :payback(_) => false
    :answer(place) => paper.column(place).answer == digit(problem.start - problem.away, place)
  }
}

// A column gives a block to its right if the columns there are worth less than is taken from them.
pub spec fn gives(problem: Problem, place: Place) -> Bool {
  problem.start % place.worth < problem.away % place.worth
}

pub spec fn gets(problem: Problem, place: Place) -> Bool {
  place.larger() is some(source) and gives(problem, source)
}

// Whether the lowest `count` of a column's new numbers are as a school writes them. A column that
// both gives and gets may show either trade first, or both at once.
pub spec fn are_school_numbers(problem: Problem, paper: Paper, place: Place, count: Int) -> Bool {
  numbers = paper.column(place).rewrites
  printed = digit(problem.start, place)
  last = last_number(problem, place)
  is_halfway = gives(problem, place)
    and gets(problem, place)
    and numbers.first() is some(first)
    and (first == printed - 1 or first == printed + 10)
  match count {
    0 => true
    1 => is_halfway or (numbers.first() == last and last != printed)
    2 => is_halfway and numbers.get(1) == last
    else => false
  }
}

pub spec fn last_number(problem: Problem, place: Place) -> Int {
  given = if gives(problem, place) { 1 } else { 0 }
  gotten = if gets(problem, place) { 10 } else { 0 }
  digit(problem.start, place) - given + gotten
}

pub proof fn the_method_works(problem: Problem, place: Place) {
  claim last_number(problem, place) == problem.bottom_digit(place) + problem.answer_digit(place)

  remainders_in_digits(problem.start)
  remainders_in_digits(problem.away)
  remainders_in_digits(problem.answer())
}

proof fn remainders_in_digits(number: Number) {
  spec counts = digits(number)
  claim every place: Place { digit(number, place) == counts.at(place) }
  claim number % 100 == counts.tens * 10 + counts.ones
  claim number % 1000 == counts.hundreds * 100 + counts.tens * 10 + counts.ones
}
