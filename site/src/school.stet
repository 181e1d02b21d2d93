// What a teacher would call right on the paper. It's judged from the sum alone, so the claims that
// use it share nothing with the mat or the pairing.
import ./paper { Paper }
import ./places { Place }
import ./problem { Problem }

spec fn digit(number: Int, place: Place) -> Int { number / place.worth % 10 }

// In each column, the top number less the bottom digit is the answer's digit, and that's written
// unless it's a zero at the front. No top number is left crossed out, and nothing is paid back.
pub spec fn is_correct_sum(problem: Problem, paper: Paper) -> Bool {
  every place: Place { is_correct_column(problem, paper, place) }
}

pub spec fn is_correct_column(problem: Problem, paper: Paper, place: Place) -> Bool {
  column = paper.column(place)
  answer = problem.start - problem.away
  top = column.rewrites.last() else digit(problem.start, place)
  may_be_blank = place != :ones and answer < place.worth
  top - digit(problem.away, place) == digit(answer, place)
    and (column.answer == digit(answer, place) or (column.answer is none and may_be_blank))
    and not column.is_top_crossed
    and not column.is_paid_back
}
