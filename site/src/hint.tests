import ./lessons { Lesson }
import ./mistakes { mistakes }
import ./problem { Problem }
import ./samples { Habit, Whim, moved, rewriting, right_digit, school_marks, wander }

// Follows the hints to the end, and returns them. A fresh sum takes at most 23: three trades with
// four marks each, and a move and a digit for each column. A detour may cost one more trade.
fn follow(edit work: Work, detours: Int = 0) -> List<Act> {
  var acts = List<Act>()
  while next_act(work) is some(act) {
    expect not is_done(work) and acts.size < 23 + 5 * detours
    if act is :pencil(stroke) and stroke is not :erase(_) {
      expect not pairing.partners(work.after([act]), work.paper.target(stroke)).is_empty()
    }

    work.apply(act)
    acts.push(act)
  }

  acts
}

test "the hints keep the paper in step with the blocks" {
  var work = moved(52, 27, [])
  expect follow(edit work)
    == [Act.hand(:split(:tens))] + rewriting(:tens, [4]) + rewriting(:ones, [12]) + [
      :hand(:remove(:ones, 7)), :pencil(:answer(:ones, 5)), :hand(:remove(:tens, 2)),
      :pencil(:answer(:tens, 2)),
    ]
}

test "a mark that's only early is kept, and the hint is its trade" {
  work =
    moved(403, 168, [:split(:hundreds)]).after(rewriting(:hundreds, [3]) + rewriting(:tens, [9]))
  expect next_act(work) == Act.hand(:split(:tens))
}

test "a parent may start by changing the thousands on paper, but only to the right number" {
  fresh = moved(3002, 1457, [])
  expect next_act(fresh.after(rewriting(:thousands, [2]))) == Act.hand(:split(:thousands))
  expect next_act(fresh.after(rewriting(:thousands, [1])))
    == Act.pencil(:erase(:rewrite(:thousands, 0)))
}

test "the whole paper may be written before a block is moved" {
  problem = each(Lesson.all).example()
  habit = each(Habit.all)
  var work = Work(problem)
  for place in left_to_right {
    for act in school_marks(problem, place, habit) + [right_digit(problem, place)] {
      work.apply(act)
      expect mistakes(work).is_empty()
    }
  }

  expect follow(edit work).all(act => act is :hand(_))
  expect is_done(work)
}

// A careful parent's next step: any move of the blocks, needed or not, or a column's next right
// mark.
type Turn = split | join | remove | put_back | mark | answer

test "right work is never corrected, and ends up done, however blocks and pencil take turns" (
  drawn: Problem,
  lesson: Lesson?,
  habits: [Habit; 4],
  turns: [(Turn, Place); 40],
) {
  problem = lesson?.example() else drawn
  var work = Work(problem)
  var to_write = Place.all.map(place => school_marks(problem, place, habits[Int(place)]))
  for (turn, place) in turns {
    if turn == :mark and to_write[Int(place)].is_empty() { continue }
    work.apply(match turn {
      :split => :hand(:split(place))
      :join => :hand(:join(place))
      :remove => :hand(:remove(place, 1))
      :put_back => :hand(:put_back(place, 1))
      :mark => to_write[Int(place)].remove(0)
      :answer => right_digit(problem, place)
    })

    expect mistakes(work).is_empty()
  }

  for place in Place.all {
    work = work.after(to_write[Int(place)] + [right_digit(problem, place)])
  }

  for move in route.moves_to_finish(problem, work.mat) { work.apply(:hand(move)) }
  expect is_done(work)
}

test "a wrong number is corrected, and a needless crossing is erased" {
  expect next_act(moved(52, 27, [:split(:tens)]).after(rewriting(:ones, [10])))
    == Act.pencil(:rewrite(:ones, 0, 12))
  expect next_act(moved(58, 23, []).after(rewriting(:tens, [4])))
    == Act.pencil(:erase(:crossing(:tens, 0)))
}

test "a needless trade is undone and not written down" {
  expect next_act(moved(58, 23, [:split(:tens)])) == Act.hand(:join(:ones))
}

test "extra blocks go back before a trade is written down, since it may have been needless" {
  expect next_act(moved(58, 23, [:split(:tens), :remove(:ones, 9)]))
    == Act.hand(:put_back(:ones, 6))
}

test "only a zero at the front of the answer may be left out" {
  work = moved(315, 10, [:remove(:tens, 1)])
    .after([:pencil(:answer(:hundreds, 3)), :pencil(:answer(:ones, 5))])
  expect next_act(work) == Act.pencil(:answer(:tens, 0))
  expect next_act(moved(7, 7, [:remove(:ones, 7)])) == Act.pencil(:answer(:ones, 0))
}

test "the right answer isn't the end while a trade is unwritten" {
  work = moved(52, 47, [:split(:tens), :remove(:ones, 7), :remove(:tens, 4)])
    .after([:pencil(:answer(:ones, 5))])
  expect not is_done(work)
  written = work.after(rewriting(:tens, [4]) + rewriting(:ones, [12]))
  expect is_done(written)
  expect is_done(written.after([:pencil(:answer(:tens, 0))]))
  expect not is_done(written.after([:pencil(:answer(:tens, 1))]))
  expect not is_done(written.after([:pencil(:pay_back(:tens))]))
}

test "the hints finish the sum from wherever it was left" (problem: Problem, whims: List<Whim>) {
  set_time_limit(120s)
  var work = wander(problem, whims)
  _ = follow(edit work, detours: whims.size)
  expect is_done(work)

  // The finished paper is a correct column sum, read without looking at the mat.
  for place in Place.all {
    column = work.paper.column(place)
    top: Int = column.rewrites.last() else problem.start / place.worth % 10
    expect top - problem.away / place.worth % 10 == (column.answer else 0)
    expect not column.is_top_crossed and not column.is_paid_back
  }
}
