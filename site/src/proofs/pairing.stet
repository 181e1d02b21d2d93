// What only the proofs of pairing.stet need.
part of pairing

// Each of these is what a trade on the mat did to this column.
spec fn are_real(work: Work, place: Place, changes: [Change]) -> Bool {
  every change in changes {
    change.gain != 0 and change.gain == gain_by(work, :trade(change.trade), place)
  }
}

proof fn steps_add_up(work: Work, place: Place, changes: [Change]) {
  require are_real(work, place, changes)
  claim changes.map(change => Step.trade(change.trade)).sum(step => gain_by(work, step, place))
    == matching.total(changes)
}

proof fn only_trades_change_a_column(moves: [Move], place: Place) {
  claim moves.filter(move => move is :split(_) | :join(_)).sum(move => move.gain(place))
    == moves.sum(move => move.gain(place))
  claim gains(moves.filter(move => move is :split(_) | :join(_)), place) == gains(moves, place)
}

spec fn gains(moves: [Move], place: Place) -> [Int] {
  moves.map(move => move.gain(place)).filter(gain => gain != 0)
}

spec fn has_every_gain(changes: [Change], moves: [Move], place: Place) -> Bool {
  changes.map(change => Int(change.gain)) == gains(moves, place)
}

proof fn gains_are_counted(changes: [Change], moves: [Move], place: Place, gain: Int) {
  require has_every_gain(changes, moves, place) and gain != 0
  claim matching.times_gained(changes, gain) == moves.count(move => move.gain(place) == gain)
}

// How many of the moves up to this moment changed the column.
spec fn changes_by(moves: [Move], place: Place, moment: Size) -> Size {
  gains(moves[..min(moment, moves.size)], place).size
}

proof fn changes_keep_pace(
  changes: [Change],
  moves: [Move],
  place: Place,
  earlier: Size,
  moment: Size,
) {
  require has_every_gain(changes, moves, place) and earlier <= moment <= moves.size

  spec count = changes_by(moves, place, moment)
  claim changes_by(moves, place, earlier) <= count <= changes.size
  claim matching.total(changes[..count]) == moves[..moment].sum(move => move.gain(place))

  prove moves == moves[..moment] + moves[moment..]
  prove gains(moves[..moment], place).sum() == moves[..moment].sum(move => move.gain(place))
}

// Only breaking one of a column's blocks adds to what the columns to its right are worth.
proof fn a_needed_split_was_made(work: Work, place: Place) {
  require route.is_finished(work.problem, work.mat) and school.gives(work.problem, place)
  claim work.moves.has(:split(place))

  if not work.moves.has(:split(place)) { nothing_moves_right(work.moves, place) }
}

proof fn nothing_moves_right(moves: [Move], place: Place) {
  require not moves.has(:split(place))

  spec ones = moves.sum(move => move.gain(:ones))
  spec tens = moves.sum(move => move.gain(:tens))
  spec hundreds = moves.sum(move => move.gain(:hundreds))
  claim match place {
    :ones => true
    :tens => ones <= 0
    :hundreds => ones + 10 * tens <= 0
    :thousands => ones + 10 * tens + 100 * hundreds <= 0
  }
}
