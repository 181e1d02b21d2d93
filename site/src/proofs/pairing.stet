// The steps on the way to the proofs in pairing.stet, proofs/partners.stet and proofs/orders.stet.
part of pairing

spec fn gain_at(moves: [Move], at: Int, place: Place) -> Int {
  if moves.get(at) is some(move) { move.gain(place) } else { 0 }
}

spec fn is_shown_by(work: Work, place: Place, step: Step, stage: Stage) -> Bool {
  step is :trade(at)
    and at < if gain_by(work, step, place).abs() == 10 { stage.left } else { stage.right }
}

proof fn stages_only_advance(work: Work, place: Place, stages: [Stage], lower: Size, upper: Size) {
  require follows_the_mat(work, place, stages) and lower <= upper <= stages.size
  claim stage_at(stages, lower).leads_to(stage_at(stages, upper))

  if lower < upper { stages_only_advance(work, place, stages, lower, upper - 1) }
}

proof fn the_last_stage_is_the_mat(work: Work, place: Place) {
  claim held_at(work, place, last_stage(work)) == work.mat.held(place)

  the_sides_add_up(trades_made(work), place)
}

proof fn the_sides_add_up(moves: [Move], place: Place) {
  claim gained(moves, place, :left) + gained(moves, place, :right)
    == moves.sum(move => move.gain(place))
}

// Each block that a column gives to its right is ten that the next column gets from its left.
proof fn neighbors_agree(moves: [Move]) {
  require every move in moves { move is not :split(:ones) | :join(:thousands) }
  claim gained(moves, :ones, :right) == 0 and gained(moves, :thousands, :left) == 0
  claim gained(moves, :ones, :left) == -10 * gained(moves, :tens, :right)
  claim gained(moves, :tens, :left) == -10 * gained(moves, :hundreds, :right)
  claim gained(moves, :hundreds, :left) == -10 * gained(moves, :thousands, :right)

  if not moves.is_empty() { neighbors_agree(moves[..moves.size - 1]) }
}

proof fn a_side_gives_only_what_it_has(work: Work, place: Place, count: Size) {
  require count <= trades_made(work).size

  spec made = trades_made(work)[..count]
  claim gained(made, place, :right) <= 0
  claim (work.problem.top_digit(place) + gained(made, place, :left)) * place.worth
    <= work.problem.start

  neighbors_agree(made)
  prove every other: Place {
    work.problem.top_digit(other) + gained(made, other, :left) + gained(made, other, :right) >= 0
  } by {
    the_sides_add_up(made, other)
  }
}

// Whatever detours were taken, a finished mat is left with just the school's trades.
proof fn needed_trades_last(work: Work, place: Place) {
  require route.is_finished(work.problem, work.mat)

  spec made = trades_made(work)
  claim if school.gives(work.problem, place) { gained(made, place, :right) == -1 }
  claim if school.gets(work.problem, place) { gained(made, place, :left) == 10 }

  neighbors_agree(made)

  // Each column ends on the school's number, and that fixes the trades from the ones up.
  prove every other: Place {
    work.problem.top_digit(other) + gained(made, other, :left) + gained(made, other, :right)
      == school.last_number(work.problem, other)
  } by {
    the_last_stage_is_the_mat(work, other)
    school.the_method_works(work.problem, other)
  }
}
