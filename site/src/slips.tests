import ./hint
import ./lessons { Lesson }
import ./mat { Move }
import ./places { Number, Place }
import ./problem { Problem }
import ./route
import ./samples { moved, rewriting, right_digit }
import ./work { Act }

// Judges each mark as it's made.
fn slips_in(start: Work, acts: [Act]) -> List<Slip> {
  var work = start, found = List<Slip>()
  for act in acts {
    work.apply(act)
    if act is :pencil(stroke) and slip_of(work, work.paper.target(stroke)) is some(slip) {
      found.push(slip)
    }
  }

  found
}

test "each kind of mistake has its name" {
  fresh = moved(53, 27, [])
  expect slips_in(fresh, [:pencil(:answer(:ones, 4))]) == [Slip.upside_down]
  expect slips_in(fresh, [:pencil(:pay_back(:tens))]) == [Slip.pay_back]
  expect slips_in(fresh, rewriting(:ones, [10])) == [Slip.top_number]
  expect slips_in(fresh, [:pencil(:answer(:ones, each(7, 16)))]) == [Slip.answer_digit]
}

test "an answer is upside down by the newest top number, and never if it's right" {
  expect slips_in(
    moved(342, 147, [:split(:tens)]),
    rewriting(:tens, [3]) + [:pencil(:answer(:tens, 1))],
  ) == [Slip.upside_down]
  traded = moved(403, 168, [:split(:hundreds), :split(:tens)])
  expect slips_in(traded, rewriting(:tens, [9]) + [:pencil(:answer(:tens, 6))])
    == [Slip.answer_digit]
  expect slips_in(moved(52, 27, []), [:pencil(:answer(:ones, 5))]).is_empty()
}

test "a needless trade on paper is a slip only if it hasn't been made" {
  expect slips_in(moved(58, 23, []), [:pencil(:cross_out(:tens))]) == [Slip.top_number]
  expect slips_in(moved(58, 23, [:split(:tens)]), rewriting(:tens, [4, 5])).is_empty()

  undone = moved(58, 23, [:split(:tens), :join(:ones)])
  expect slips_in(undone, rewriting(:tens, [4, 5]) + rewriting(:ones, [18, 8])).is_empty()
  expect slips_in(undone, rewriting(:tens, [3])) == [Slip.top_number]
  expect slips_in(undone, rewriting(:tens, [4, 5]) + [:pencil(:cross_out(:tens))])
    == [Slip.top_number]
}

test "any trades, each written down early or late, give no slip" (
  drawn: Problem,
  lesson: Lesson?,
  trades: [(Bool, Place); 10],
  pause: u8,
) {
  problem = lesson?.example() else drawn
  wandered = Work(problem).after(
    trades.map(((is_split, place)) => Act.hand(if is_split { :split(place) } else { :join(place) }))
  )
  rest = route.moves_to_finish(problem, wandered.mat).map(move => Act.hand(move))
  moves = wandered.after(rest).moves
  marks = Place.all.flat_map(
    place => rewriting(place, counts_held(problem, moves, place)) + [right_digit(problem, place)]
  )

  // The paper is written at some point after the last needless trade.
  at = Int(pause) % (rest.size + 1)
  acts = rest[..at] + marks + rest[at..]
  expect slips_in(wandered, acts).is_empty()
  expect hint.is_done(wandered.after(acts))
}

// What a column holds after each trade that changes it.
fn counts_held(problem: Problem, moves: [Move], place: Place) -> List<Number> {
  var held = problem.top_digit(place), counts = List<Number>()
  for move in moves {
    held += move.gain(place)
    if move.gain(place) != 0 { counts.push(held) }
  }

  counts
}
