// When a typed number is entered for the parent, and where the cursor goes next.
import ./hint
import ./pairing
import ./paper { Mark }
import ./places { Place, left_to_right }
import ./route
import ./work { Work }

// Whether the number that has just been typed as this mark needs no Enter.
pub fn enters_itself(work: Work, typed: Mark) -> Bool {
  not hint.mistakes(work).has(typed) and not may_be_half_typed(work, typed)
}

// On 325 − 168 the tens may become 1, 11 or 12. Moving on after the 1 would put the next digit in
// another column, where it would be a slip.
fn may_be_half_typed(work: Work, typed: Mark) -> Bool {
  :rewrite(place, _) = typed else return false
  pairing.has_longer_number(work, place)
    or pairing.has_longer_number(hint.with_mat_finished(work), place)
}

// The mark whose field gets the cursor after this one is entered.
pub fn next_field(work: Work, entered: Mark) -> Mark? {
  if entered is :answer(place) { return :answer(try nearest_empty_box(work, place)) }
  waiting = try left_to_right.first_where(place => work.paper.column(place).is_top_crossed)
  :rewrite(waiting, work.paper.column(waiting).rewrites.size)
}

fn nearest_empty_box(work: Work, from: Place) -> Place? {
  if not route.is_finished(work.problem, work.mat) { return none }
  empty = left_to_right.filter(place => {
    work.paper.column(place).answer is none and not work.problem.is_leading_zero(place)
  })

  empty.min_by(place => (Int(place) - Int(from)).abs())
}
