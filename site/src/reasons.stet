// Works out why a mark has no partner, and says so in words for a child.
import ./mistakes { mistakes }
import ./pairing
import ./paper { Mark }
import ./places { Place }
import ./route
import ./school
import ./top_numbers
import ./work { Work }

pub type Reason =
  | ahead_of_trade
  | no_trade
  | built_on_stray
  | skipped_zero(empty: Place)
  | forgot_old_blocks(before: Int)
  | added_one(source: Place)
  | counted_after_taking
  | wrong_count(written: Int)
  | paid_back
  | two_digits(written: Int)
  | upside_down
  | not_taken
  | took_too_many
  | trade_to_come
  | wrong_answer(written: Int)

// Why one stray has no partner. An early answer digit has the same reasons as a wrong one, so the
// reason alone doesn't say whether a mark is early.
pub data Diagnosis { mark: Mark, reason: Reason, is_early: Bool }

pub fn diagnoses(work: Work) -> List<Diagnosis> {
  // A mark gets a reason just if it has no partner.
  claim result.map(found => found.mark) == pairing.strays(work)
  claim every found in result { is_fair(work, found.mark, found.reason) }
  claim every found in result { is_truthful(work, found.mark, found.reason) }

  // A mistake is never passed off as early.
  claim every found in result { found.is_early == not mistakes(work).has(found.mark) }
  claim every found in result {
    if found.reason is :ahead_of_trade | :skipped_zero(_) { not mistakes(work).has(found.mark) }
  }

  mistaken = mistakes(work)
  pairing.strays(work).map(mark => Diagnosis {
    mark,
    reason: reason_for(work, mark, mistaken),
    is_early: not mistaken.has(mark),
  })
}

// A child is never told that a right mark is wrong, but only that the blocks have to catch up.
spec fn is_fair(work: Work, mark: Mark, reason: Reason) -> Bool {
  not school.is_right(work.problem, work.paper, mark)
    or reason is :ahead_of_trade | :skipped_zero(_) | :not_taken | :took_too_many | :trade_to_come
}

// What each explanation tells the child is so, and what it asks them to do is called for.
spec fn is_truthful(work: Work, mark: Mark, reason: Reason) -> Bool {
  place = mark.column()
  number = work.paper.number(mark)
  (held, left, taken) =
    (work.mat.held(place), work.mat.remaining.at(place), work.mat.removed.at(place))
  top = work.paper.column(place).rewrites.last() else work.problem.top_digit(place)
  bottom = work.problem.bottom_digit(place)
  match reason {
    :ahead_of_trade | :no_trade => mark is :crossing(_, _) | :rewrite(_, _)
    :built_on_stray => mark is :crossing(_, level) | :rewrite(_, level)
      and level > pairing.paired(work, place)
      and not school.are_school_numbers(work.problem, work.paper, place, level)
    :skipped_zero(empty) => empty == place.larger()
      and work.mat.held(empty) == 0
      and school.gets(work.problem, place)
      and any bigger: Place { bigger.worth > empty.worth and work.mat.held(bigger) > 0 }
    :forgot_old_blocks(before) => number == 10 and held == before + 10
    :added_one(source) =>
      source == place.larger() and number is some(written) and written == held - 9
    :counted_after_taking => number == left and taken > 0
    :wrong_count(written) => number == written and written != held
    :paid_back => mark is :payback(_)
    :two_digits(written) => number == written and written > 9
    :upside_down => number is some(written) and written == bottom - top and top < bottom
    :not_taken => taken < bottom
    :took_too_many => taken > bottom
    :trade_to_come => taken == bottom and left != work.problem.answer_digit(place)
    :wrong_answer(written) => number == written and written != left
  }
}

fn reason_for(work: Work, mark: Mark, mistaken: [Mark]) -> Reason {
  proved require every mistake in mistaken {
    pairing.is_stray(work, mistake) and not school.is_right(work.problem, work.paper, mistake)
  }

  claim if pairing.is_stray(work, mark) { is_fair(work, mark, result) }
  claim if pairing.is_stray(work, mark) { is_truthful(work, mark, result) }

  is_early = not mistaken.has(mark)
  match mark {
    :crossing(_, _) if is_early => :ahead_of_trade
    :rewrite(place, level) if is_early => early_reason(work, place, level)
    :crossing(place, level) | :rewrite(place, level)
      if level > 0 and mistaken.has(:rewrite(place, level - 1)) => :built_on_stray
    :crossing(_, _) => :no_trade
    :rewrite(place, level) => rewrite_reason(work, place, level)
    :payback(_) => :paid_back
    :answer(place) => answer_reason(work, place)
  }
}

fn early_reason(work: Work, place: Place, level: Size) -> Reason {
  source = place.larger() else return :ahead_of_trade

  // A number may also grow by a join, but only a broken block takes it past the printed digit.
  shows_new_blocks = top_numbers.number_at(work, place, level + 1) > work.problem.top_digit(place)
  is_waiting = shows_new_blocks and is_short_below(work, source)
  if is_waiting and work.mat.held(source) == 0 { :skipped_zero(source) } else { :ahead_of_trade }
}

// Whether the columns to the right of this one are worth less than is to be taken from them.
fn is_short_below(work: Work, source: Place) -> Bool {
  worth = Place.all.sum(place => if place.worth < source.worth {
    work.mat.held(place) * place.worth
  } else {
    0
  })

  worth < work.problem.away % source.worth
}

fn rewrite_reason(work: Work, place: Place, level: Size) -> Reason {
  proved require pairing.is_stray(work, :rewrite(place, level))
  claim is_truthful(work, :rewrite(place, level), result)

  // The blocks haven't got as far as the number under this one, so counting them wouldn't help.
  if level > 0 and pairing.partners(work, :rewrite(place, level - 1)).is_empty() {
    return :no_trade
  }

  before = top_numbers.number_at(work, place, level)
  written = top_numbers.number_at(work, place, level + 1)
  held = work.mat.held(place)
  if held == before + 10 and place.larger() is some(source) {
    if written == 10 { return :forgot_old_blocks(before) }
    if written == before + 1 { return :added_one(source) }
  }

  if written != held and written == work.mat.remaining.at(place) { return :counted_after_taking }
  prove if held != before { written != held } by {
    if written == held { pairing.a_true_number_is_paired(work, place, level) }
  }

  if held == before { :no_trade } else { :wrong_count(written) }
}

fn answer_reason(work: Work, place: Place) -> Reason {
  written = work.paper.column(place).answer else panic("the mark is on the paper")
  owed = route.owed(work.problem, work.mat, place)
  if written >= 10 { return :two_digits(written) }
  if is_upside_down(work, place) { return :upside_down }
  if owed > 0 { return :not_taken }
  if owed < 0 { return :took_too_many }
  if pairing.is_settled(work, place) { :wrong_answer(written) } else { :trade_to_come }
}

// Whether a column's answer is wrong, and is what comes of taking the top from the bottom.
pub fn is_upside_down(work: Work, place: Place) -> Bool {
  written = work.paper.column(place).answer else return false
  (top, bottom) = (top_numbers.newest_number(work, place), work.problem.bottom_digit(place))
  top < bottom and written == bottom - top and written != work.problem.answer_digit(place)
}

pub fn Diagnosis.explanation(self, work: Work) -> Text {
  place = @mark.column()
  held = held_in_words(work, place)
  remaining = place.amount(work.mat.remaining.at(place))
  removed = work.mat.removed.at(place)
  (top, bottom) = (top_numbers.newest_number(work, place), work.problem.bottom_digit(place))
  match @reason {
    :ahead_of_trade => "Our pencil got ahead of our hands! We still have {held}. "
      + "Let's make the trade with the blocks too."
    :no_trade => "We only change a number when we trade blocks, and no trade goes with this mark. "
      + "We have {held}."
    :built_on_stray =>
      "This carries on from a number that doesn't match the blocks. Let's fix that number first."
    :skipped_zero(empty) =>
      "New {place.name} come from breaking a {empty.one}, and we have no {empty.name} yet. "
        + "Let's break a bigger block to get some."
    :forgot_old_blocks(before) =>
      "We got 10 new {place.name}, but we already had {before}. Let's count them all together."
    :added_one(source) =>
      "A {source.one} doesn't turn into just 1 {place.one}. It breaks into 10 of them!"
    :counted_after_taking =>
      "That's how many are left. The number at the top is how many we had before we took any away, "
        + "so let's count the tray too."
    :wrong_count(written) => "The paper says {written}, but we have {held}. Let's count them again."
    :paid_back => "We didn't borrow, so there's nothing to pay back. We only swap our own blocks, "
      + "and the bottom number stays the same."
    :two_digits(written) => "Only one digit fits in each place, so {written} is too big. "
      + "We always finish with 9 {place.name} or fewer."
    :upside_down => "That's {bottom} take away {top}, which is upside down! "
      + "The bottom number tells us how many to take away: {place.amount(bottom)}."
    :not_taken => "We need to take away {place.amount(bottom)}, and so far we've taken {removed}. "
      + "Let's take them first, and then count what's left."
    :took_too_many => "We took away {place.amount(removed)}, but the sum says to take {bottom}. "
      + "Let's put the extra back."
    :trade_to_come => "We have {remaining} now, but a trade is going to change that. "
      + "Let's trade first, and then count."
    :wrong_answer(written) =>
      "The paper says {written}, but we have {remaining} left. Let's touch each block and count."
  }
}

pub fn held_in_words(work: Work, place: Place) -> Text {
  amount = place.amount(work.mat.held(place))
  if work.mat.removed.at(place) > 0 { "{amount}, counting the tray" } else { amount }
}
