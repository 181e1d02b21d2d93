// The way from any mat to a finished one. Hints about blocks come from here.
import ./mat { Mat, Move }
import ./places { Place, digits }
import ./problem { Problem }

// The tray has the bottom number's blocks, and each column of the mat can be written as one digit.
pub fn is_finished(problem: Problem, mat: Mat) -> Bool {
  claim if mat.start == problem.start {
    result == (mat.removed == digits(problem.away) and mat.remaining == digits(problem.answer()))
  }

  mat.removed == digits(problem.away) and Place.all.all(place => mat.remaining.at(place) <= 9)
}

// Keeps whatever has been done that's of use, and otherwise works from the ones up, as schools do.
pub fn next_move(problem: Problem, mat: Mat) -> Move? {
  require mat.start == problem.start
  claim (result is none) == is_finished(problem, mat)
  claim if result is some(move) { mat.allows(move) }
  claim if result is some(move) { distance(problem, mat.after(move)) < distance(problem, mat) }

  for place in Place.all {
    extra = -owed(problem, mat, place)
    if extra > 0 { return :put_back(place, extra) }
  }

  // This is the value that would be left in a column and those to its right, after taking away.
  var spare = 0
  for place in Place.all {
    spare += (mat.remaining.at(place) - owed(problem, mat, place)) * place.worth
    if spare >= 10 * place.worth and mat.remaining.at(place) >= 10 { return :join(place) }
  }

  for place in Place.all {
    count = owed(problem, mat, place)
    if count > mat.remaining.at(place) { return :split(nearest_source(mat, place)) }
    if count > 0 { return :remove(place, count) }
  }

  none
}

// How many of a column's blocks have yet to be taken away.
pub fn owed(problem: Problem, mat: Mat, place: Place) -> Int {
  problem.bottom_digit(place) - mat.removed.at(place)
}

// The first column to the left of `short` that has a block to break.
fn nearest_source(mat: Mat, short: Place) -> Place {
  if short == :ones and mat.remaining.tens > 0 { return :tens }
  if short != :hundreds and mat.remaining.hundreds > 0 { return :hundreds }
  :thousands
}

// Every move that the hints would suggest, from this mat to the end.
pub fn moves_to_finish(problem: Problem, mat: Mat) -> List<Move> {
  require mat.start == problem.start
  claim terminates
  claim is_finished(problem, mat.after_all(result))
  claim result.is_empty() == is_finished(problem, mat)
  claim every at, move in result { mat.after_all(result[..at]).allows(move) }

  var moves = List<Move>(), reached = mat
  while next_move(problem, reached) is some(move) {
    decreases distance(problem, reached)
    invariant reached == mat.after_all(moves)

    prove 0 <= distance(problem, reached.after(move)) < distance(problem, reached)
    moves.push(move)
    reached = reached.after(move)
  }

  moves
}

// The trades that are still to be made or undone, plus the blocks that are in the wrong one of the
// mat and the tray.
spec fn distance(problem: Problem, mat: Mat) -> Int {
  thousands_to_split = surplus(problem, mat, :thousands)
  hundreds_to_split = 10 * thousands_to_split + surplus(problem, mat, :hundreds)
  tens_to_split = 10 * hundreds_to_split + surplus(problem, mat, :tens)
  trades = thousands_to_split.abs() + hundreds_to_split.abs() + tens_to_split.abs()
  trades + Place.all.sum(place => owed(problem, mat, place).abs())
}

// How many more blocks a column holds than it will at the end.
spec fn surplus(problem: Problem, mat: Mat, place: Place) -> Int {
  mat.held(place) - problem.bottom_digit(place) - problem.answer_digit(place)
}

// This holds however the mat was reached, so no order of trades gives a different answer.
pub proof fn a_finished_mat_shows_the_answer(problem: Problem, mat: Mat) {
  require mat.start == problem.start and is_finished(problem, mat)
  claim mat.remaining.value() == problem.start - problem.away
  claim mat.remaining == digits(problem.answer())
}
