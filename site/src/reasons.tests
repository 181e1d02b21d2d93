import ./places { Number }
import ./problem { Problem }
import ./samples { Whim, moved, rewriting, wander }
import ./work { Act }

fn reasons(work: Work, acts: [Act]) -> List<Reason> {
  diagnoses(work.after(acts)).map(found => found.reason)
}

test "a wrong number after a trade is traced to its likely cause" {
  traded = moved(52, 27, [:split(:tens)])
  expect reasons(traded, rewriting(:ones, [10])) == [Reason.forgot_old_blocks(2)]
  expect reasons(traded, rewriting(:ones, [3])) == [Reason.added_one(:tens)]
  expect reasons(traded, rewriting(:ones, [14])) == [Reason.wrong_count(14)]
  expect reasons(traded, [Act.hand(:remove(:ones, 7))] + rewriting(:ones, [5]))
    == [Reason.counted_after_taking]
  expect reasons(traded, rewriting(:tens, [6, 4]))
    == [Reason.wrong_count(6), :built_on_stray, :built_on_stray]
}

test "a trade that's only on paper is early if the sum needs it" {
  expect reasons(moved(52, 27, []), rewriting(:ones, [12]))
    == [Reason.ahead_of_trade, :ahead_of_trade]
  expect reasons(moved(58, 23, []), rewriting(:ones, [18])) == [Reason.no_trade, :no_trade]
  expect reasons(moved(403, 168, []), rewriting(:ones, [13]))
    == [Reason.ahead_of_trade, :skipped_zero(:tens)]
}

test "a number that waits for a join doesn't send the child to break a bigger block" {
  expect reasons(moved(58, 23, [:split(:tens)]), rewriting(:tens, [4, 5]))
    == [Reason.ahead_of_trade, :ahead_of_trade]
  expect reasons(moved(1052, 67, [:split(:tens), :split(:tens)]), rewriting(:tens, [3, 4]))
    == [Reason.ahead_of_trade, :ahead_of_trade]
}

test "a wrong number isn't blamed on the right number under it" {
  wrong: Number = each(8, 0)
  expect reasons(moved(403, 168, []), rewriting(:tens, [10, wrong]))
    == [Reason.ahead_of_trade, :ahead_of_trade, :ahead_of_trade, :no_trade]
}

test "an answer digit is checked against the blocks" {
  five: List<Act> = [:pencil(:answer(:ones, 5))]
  expect reasons(moved(58, 23, [:remove(:ones, 2)]), five) == [Reason.not_taken]
  expect reasons(moved(58, 23, [:remove(:ones, 4)]), five) == [Reason.took_too_many]
  expect reasons(moved(59, 23, [:remove(:ones, 3)]), five) == [Reason.wrong_answer(5)]
  expect reasons(moved(53, 27, []), [:pencil(:answer(:ones, 4))]) == [Reason.upside_down]
  expect reasons(moved(58, 23, []), [:pencil(:answer(:ones, 15))]) == [Reason.two_digits(15)]
  expect reasons(moved(52, 27, [:remove(:tens, 2)]), [:pencil(:answer(:tens, 3))])
    == [Reason.trade_to_come]
}

test "a right digit isn't called upside down, though 7 − 2 and 12 − 7 are both 5" {
  expect reasons(moved(52, 27, []), [:pencil(:answer(:ones, 5))]) == [Reason.not_taken]
}

test "upside down goes by the column's newest top number" {
  work =
    moved(342, 147, [:split(:tens)]).after(rewriting(:tens, [3]) + [:pencil(:answer(:tens, 1))])
  expect reasons(work, []) == [Reason.upside_down]
  expect diagnoses(work)[0].explanation(work).starts_with("That's 4 take away 3,")

  traded = moved(403, 168, [:split(:hundreds), :split(:tens)])
  six: List<Act> = [:pencil(:answer(:tens, 6))]
  expect reasons(traded, six) == [Reason.upside_down]
  expect reasons(traded, rewriting(:tens, [9]) + six) == [Reason.not_taken]
}

test "an explanation counts the blocks as they are now" {
  work = moved(52, 27, [:split(:tens), :remove(:ones, 3)])
    .after(rewriting(:ones, [14]) + [:pencil(:answer(:ones, 9))])
  expect diagnoses(work).map(found => found.explanation(work)) == [
    "The paper says 14, but we have 12 ones, counting the tray. Let's count them again.",
    "We need to take away 7 ones, and so far we've taken 3. Let's take them first, and then count what's left.",
  ]
}

test "every mark has either a partner or an explanation" (problem: Problem, whims: List<Whim>) {
  work = wander(problem, whims)
  explained =
    diagnoses(work).filter(found => not found.explanation(work).is_blank()).map(found => found.mark)
  for mark in Place.all.flat_map(place => work.paper.marks(place)) {
    expect explained.has(mark) == pairing.partners(work, mark).is_empty()
  }
}

test "each explanation has its numbers and places the right way round" {
  work = moved(53, 27, [:split(:tens), :remove(:ones, 9)])
  cases: List<(Reason, Text)> = [
    (:ahead_of_trade, "We still have 13 ones, counting the tray."),
    (:no_trade, "We have 13 ones, counting the tray."),
    (:skipped_zero(:tens), "New ones come from breaking a ten, and we have no tens yet."),
    (:added_one(:tens), "A ten doesn't turn into just 1 one."),
    (:two_digits(15), "so 15 is too big"),
    (:upside_down, "That's 7 take away 3,"),
    (:took_too_many, "We took away 9 ones, but the sum says to take 7."),
    (:trade_to_come, "We have 4 ones now,"),
    (:wrong_answer(2), "The paper says 2, but we have 4 ones left."),
  ]
  for (reason, words) in cases {
    expect Diagnosis { mark: :answer(:ones), reason, is_early: false }.explanation(work)
      .contains(words)
  }
}
