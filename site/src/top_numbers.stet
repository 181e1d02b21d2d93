// Reads the numbers at the top of a column: the printed digit, and the new ones above it.
import ./matching
import ./places { Place }
import ./work { Work }

part proofs/top_numbers

// The number that a crossing at this level goes through.
pub fn number_at(work: Work, place: Place, level: Int) -> Int {
  claim result == shown(work, place, level)

  matching.number_at(work.problem.top_digit(place), rewrites(work, place), level)
}

// The highest number in a column, whether or not it has been crossed out.
pub fn newest_number(work: Work, place: Place) -> Int {
  number_at(work, place, work.paper.column(place).rewrites.size)
}

// The new numbers, from the lowest up.
pub fn rewrites(work: Work, place: Place) -> List<Int> {
  work.paper.column(place).rewrites.map(number => Int(number))
}
