import ./problem { Problem }
import ./samples { Whim, moved, rewriting, wander }

// Follows the hints to the end, and returns them. A fresh sum takes at most 23: three trades with
// four marks each, and a move and a digit for each column. A detour may cost one more trade.
fn follow(edit work: Work, detours: Int = 0) -> List<Act> {
  var acts = List<Act>()
  while next_act(work) is some(act) {
    expect not is_done(work) and acts.size < 23 + 5 * detours
    work.apply(act)
    acts.push(act)
  }

  acts
}

test "the hints keep the paper in step with the blocks" {
  var work = moved(52, 27, [])
  expect follow(edit work)
    == [Act.hand(:split(:tens))] + rewriting(:tens, [4]) + rewriting(:ones, [12]) + [
      :hand(:remove(:ones, 7)), :pencil(:answer(:ones, 5)), :hand(:remove(:tens, 2)),
      :pencil(:answer(:tens, 2)),
    ]
}

test "a mark that's only early is kept, and the hint is its trade" {
  work =
    moved(403, 168, [:split(:hundreds)]).after(rewriting(:hundreds, [3]) + rewriting(:tens, [9]))
  expect next_act(work) == Act.hand(:split(:tens))
}

test "a wrong number is corrected, and a needless crossing is erased" {
  expect next_act(moved(52, 27, [:split(:tens)]).after(rewriting(:ones, [10])))
    == Act.pencil(:rewrite(:ones, 0, 12))
  expect next_act(moved(58, 23, []).after(rewriting(:tens, [4])))
    == Act.pencil(:erase(:crossing(:tens, 0)))
}

test "a needless trade is undone and not written down" {
  expect next_act(moved(58, 23, [:split(:tens)])) == Act.hand(:join(:ones))
}

test "the right answer isn't the end while a trade is unwritten" {
  work = moved(52, 47, [:split(:tens), :remove(:ones, 7), :remove(:tens, 4)])
    .after([:pencil(:answer(:ones, 5))])
  expect not is_done(work)
  written = work.after(rewriting(:tens, [4]) + rewriting(:ones, [12]))
  expect is_done(written)
  expect is_done(written.after([:pencil(:answer(:tens, 0))]))
  expect not is_done(written.after([:pencil(:answer(:tens, 1))]))
  expect not is_done(written.after([:pencil(:pay_back(:tens))]))
}

test "the hints finish the sum from wherever it was left" (problem: Problem, whims: List<Whim>) {
  set_time_limit(120s)
  var work = wander(problem, whims)
  _ = follow(edit work, detours: whims.size)
  expect is_done(work)

  // The finished paper is a correct column sum, read without looking at the mat.
  for place in Place.all {
    column = work.paper.column(place)
    top: Int = column.rewrites.last() else problem.start / place.worth % 10
    expect top - problem.away / place.worth % 10 == (column.answer else 0)
    expect not column.is_top_crossed and not column.is_paid_back
  }
}
