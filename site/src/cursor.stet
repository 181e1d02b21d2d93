// When a typed number is entered for the parent, and where the cursor goes next.
import ./lookahead
import ./mistakes { mistakes, with_mat_finished }
import ./paper { Mark }
import ./places { Number, Place, is_start_of, left_to_right }
import ./route
import ./school
import ./work { Work }

// Whether the number that has just been typed as this mark needs no Enter.
pub fn enters_itself(work: Work, typed: Mark) -> Bool {
  // A wrong number is never entered for the parent.
  claim if mistakes(work).has(typed) { not result }

  claim if typed is :answer(_) and work.paper.has(typed) {
    result == school.is_right(work.problem, work.paper, typed)
  }

  claim if typed is :rewrite(place, _) and not mistakes(work).has(typed) {
    result
      == not (lookahead.could_be_longer(work, place)
        or lookahead.could_be_longer(with_mat_finished(work), place))
  }

  not mistakes(work).has(typed) and not may_be_half_typed(work, typed)
}

// On 325 − 168 the tens may become 1, 11 or 12. Moving on after the 1 would put the next digit in
// another column, where it would be a slip.
fn may_be_half_typed(work: Work, typed: Mark) -> Bool {
  :rewrite(place, _) = typed else return false
  lookahead.has_longer_number(work, place)
    or lookahead.has_longer_number(with_mat_finished(work), place)
}

// A top number that's no mistake can be typed to its end, so none of its digits goes astray.
pub proof fn a_right_number_is_never_cut_short(
  typed: Work,
  meant: Work,
  place: Place,
  under: List<Number>,
  start: Number,
  whole: Number,
) {
  spec mark = Mark.rewrite(place, under.size)

  require meant.problem == typed.problem and meant.mat == typed.mat and meant.moves == typed.moves
  require typed.paper.column(place).rewrites == under + [start]
  require meant.paper.column(place).rewrites == under + [whole]
  require is_start_of(start, whole)
  require not mistakes(meant).has(mark)

  claim not enters_itself(typed, mark)

  lookahead.a_longer_number_is_found(typed, meant, place, under, start, whole)
  lookahead.a_longer_number_is_found(
    with_mat_finished(typed),
    with_mat_finished(meant),
    place,
    under,
    start,
    whole,
  )
}

// The mark whose field gets the cursor after this one is entered.
pub fn next_field(work: Work, entered: Mark) -> Mark? {
  // The next key can't change a number that's already written.
  claim if result is some(next) { not work.paper.has(next) }

  claim if entered is :answer(from) {
    result == nearest_empty_box(work, from).map(place => Mark.answer(place))
  }

  claim if entered is :rewrite(_, _) {
    match result {
      some(:rewrite(place, level)) => work.paper.has(:crossing(place, level))
        and every other: Place {
          if work.paper.column(other).is_top_crossed { other.worth <= place.worth }
        }
      some(_) => false
      none => every place: Place { not work.paper.column(place).is_top_crossed }
    }
  }

  if entered is :answer(place) { return :answer(try nearest_empty_box(work, place)) }
  waiting = try left_to_right.first_where(place => work.paper.column(place).is_top_crossed)
  :rewrite(waiting, work.paper.column(waiting).rewrites.size)
}

fn nearest_empty_box(work: Work, from: Place) -> Place? {
  claim (result is not none)
    == (route.is_finished(work.problem, work.mat) and any place: Place { needs_digit(work, place) })
  claim if result is some(next) {
    needs_digit(work, next) and every other: Place {
      if needs_digit(work, other) {
        gap(from, next) < gap(from, other)
          or (gap(from, next) == gap(from, other) and next.worth >= other.worth)
      }
    }
  }

  if not route.is_finished(work.problem, work.mat) { return none }
  empty = left_to_right.filter(place => {
    work.paper.column(place).answer is none and not work.problem.is_leading_zero(place)
  })

  empty.min_by(place => (Int(place) - Int(from)).abs())
}

spec fn needs_digit(work: Work, place: Place) -> Bool {
  not work.paper.has(:answer(place))
    and (place == :ones or place.worth <= work.problem.start - work.problem.away)
}

spec fn gap(one: Place, other: Place) -> Int {
  max(Int(one), Int(other)) - min(Int(one), Int(other))
}
