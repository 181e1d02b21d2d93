// What only the proofs of pairing.stet need.
part of pairing

// Each of these is what a trade on the mat did to this column.
spec fn are_real(work: Work, place: Place, changes: [Change]) -> Bool {
  every change in changes {
    change.gain != 0 and change.gain == gain_by(work, :trade(change.trade), place)
  }
}

proof fn steps_add_up(work: Work, place: Place, changes: [Change]) {
  require are_real(work, place, changes)
  claim changes.map(change => Step.trade(change.trade)).sum(step => gain_by(work, step, place))
    == matching.total(changes)
}

proof fn only_trades_change_a_column(moves: [Move], place: Place) {
  claim moves.filter(move => move is :split(_) | :join(_)).sum(move => move.gain(place))
    == moves.sum(move => move.gain(place))
}
