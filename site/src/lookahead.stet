// Asks whether a number that isn't on the paper yet would have a partner. The slips ask so as not
// to blame a crossing-out too soon, and the cursor so as not to cut a number short.
import ./matching { Stage }
import ./pairing { follows_the_mat, held_at, history, last_stage, paired }
import ./places { Number, Place, is_start_of }
import ./top_numbers { rewrites, shown }
import ./work { Work }

part proofs/lookahead

// Whether one more number could be written above a column, and have a partner.
pub fn has_more_to_show(work: Work, place: Place) -> Bool {
  claim result == could_show_more(work, place)

  history(work, place).can_go_on(rewrites(work, place))
}

// Whether more digits after a column's newest number could give one that has a partner.
pub fn has_longer_number(work: Work, place: Place) -> Bool {
  claim result == could_be_longer(work, place)

  newest = work.paper.column(place).rewrites.last() else return false
  column = history(work, place)
  candidates = column.possible_numbers()
  prove every stage: Stage {
    if stage.leads_to(last_stage(work)) { candidates.has(held_at(work, place, stage)) }
  } by {
    prove held_at(work, place, stage)
      == column.printed + column.left[stage.left] + column.right[stage.right]
  }

  prove every number: Int {
    if could_be_instead(work, place, number) { candidates.has(number) }
  }

  candidates.any(longer => is_start_of(newest, longer) and fits_instead(work, place, longer))
}

// Whether a number would have a partner, if it took the place of the column's newest.
fn fits_instead(work: Work, place: Place, number: Int) -> Bool {
  proved require not work.paper.column(place).rewrites.is_empty()
  claim result == could_be_instead(work, place, number)

  numbers = rewrites(work, place)
  history(work, place).can_go_on_to(numbers[..numbers.size - 1], number)
}
