// Which marks a teacher hears about, and under what name.
import json { Json }
import ./lookahead
import ./mistakes { mistakes, with_mat_finished }
import ./pairing
import ./paper { Mark }
import ./places { Number, Place }
import ./reasons
import ./school
import ./work { Work }

// These are in the order in which the note names them.
pub table Slip | words: Str {
  upside_down  | "upside down"
  pay_back     | "pay back"
  top_number   | "top number"
  answer_digit | "answer digit"
}

pub Slip is Json

// Judges a mark that has just been made.
pub fn slip_of(work: Work, mark: Mark) -> Slip? {
  claim (result is not none) == (mistakes(work).has(mark) and not begins_a_detour(work, mark))
  claim if result is some(slip) { slip == kind(work, mark) }

  // Right work is never blamed, whatever has or hasn't been done on the mat.
  claim if school.is_right(work.problem, work.paper, mark) { result is none }
  claim if pairing.has_partner(work, mark) { result is none }

  if not mistakes(work).has(mark) or begins_a_detour(work, mark) { return none }
  match mark {
    :crossing(_, _) | :rewrite(_, _) => :top_number
    :payback(_) => :pay_back
    :answer(place) => if reasons.is_upside_down(work, place) { :upside_down } else { :answer_digit }
  }
}

spec fn kind(work: Work, mistake: Mark) -> Slip {
  place = mistake.column()
  column = work.paper.column(place)
  top = column.rewrites.last() else work.problem.top_digit(place)
  bottom = work.problem.bottom_digit(place)
  match mistake {
    :answer(_) if top < bottom and column.answer == bottom - top => :upside_down
    :answer(_) => :answer_digit
    :payback(_) => :pay_back
    else => :top_number
  }
}

// A trade and its undoing may be written down late. That begins by crossing out a number that the
// column holds again, which has no partner until the next number is written.
fn begins_a_detour(work: Work, mark: Mark) -> Bool {
  :crossing(place, level) = mark else return false
  level == work.paper.column(place).rewrites.size
    and (lookahead.has_more_to_show(work, place)
      or lookahead.has_more_to_show(with_mat_finished(work), place))
}

// A crossing-out is never blamed if the number that's then written above it has a partner.
pub proof fn a_crossing_is_as_good_as_its_number(
  crossed: Work,
  written: Work,
  place: Place,
  number: Number,
) {
  spec numbers = crossed.paper.column(place).rewrites

  require written.problem == crossed.problem and written.moves == crossed.moves
  require written.paper.column(place).rewrites == numbers + [number]
  require pairing.has_partner(written, :rewrite(place, numbers.size))

  claim slip_of(crossed, :crossing(place, numbers.size)) is none

  lookahead.a_paired_number_was_left_to_show(crossed, written, place, number)
}
