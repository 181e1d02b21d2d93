// The ways of writing a column's trades that are sure to be accepted.
part of pairing

// A new number that's what the column now holds has a partner, if those under it have.
pub proof fn a_true_number_is_paired(work: Work, place: Place, level: Size) {
  require level < work.paper.column(place).rewrites.size and level <= paired(work, place)
  require shown(work, place, level + 1) == work.mat.held(place) and jump(work, place, level) != 0
  claim level < paired(work, place)
}

pub spec fn jump(work: Work, place: Place, level: Int) -> Int {
  shown(work, place, level + 1) - shown(work, place, level)
}

// Each of the lowest `count` new numbers shows one trade, and none shows more trades of its kind
// than were made. They may be in any order.
pub spec fn is_trade_by_trade(work: Work, place: Place, count: Int) -> Bool {
  0 <= count <= work.paper.column(place).rewrites.size and every level in 0..count {
    gain = jump(work, place, level)
    written = range_list(0, level).count(lower => jump(work, place, lower) == gain)
    gain != 0 and written < work.moves.count(move => move.gain(place) == gain)
  }
}

pub proof fn trades_may_be_written_in_any_order(work: Work, place: Place, count: Int) {
  require is_trade_by_trade(work, place, count)
  claim paired(work, place) >= count

  changes = changes_to(work, place)
  numbers = rewrites(work, place)
  printed = work.problem.top_digit(place)
  prove every level in 0..count {
    gain = jump(work, place, level)
    matching.jump_at(printed, numbers, level) == gain
      and matching.times_written(printed, numbers, level, gain)
        < matching.times_gained(changes, gain)
  } by {
    gains_are_counted(changes, work.moves, place, jump(work, place, level))
  }

  prove matching.are_single_trades(printed, numbers, changes, count)
}

// Each of the lowest new numbers differs from the one under it, and is what the column held after
// that many moves. So one may stand for any number of trades.
pub spec fn was_copied(work: Work, place: Place, moments: [Size]) -> Bool {
  moments.size <= work.paper.column(place).rewrites.size and every level, moment in moments {
    (moments.get(level - 1) else 0) <= moment <= work.moves.size
      and shown(work, place, level + 1)
        == work.problem.top_digit(place) + work.moves[..moment].sum(move => move.gain(place))
      and jump(work, place, level) != 0
  }
}

pub proof fn numbers_copied_from_the_mat_stay_paired(work: Work, place: Place, moments: [Size]) {
  require was_copied(work, place, moments)
  claim paired(work, place) >= moments.size

  changes = changes_to(work, place)
  counts = moments.map(moment => changes_by(work.moves, place, moment))
  prove every level, moment in moments {
    (counts.get(level - 1) else 0) <= counts[level] <= changes.size
      and matching.total(changes[..counts[level]])
        == work.moves[..moment].sum(move => move.gain(place))
  } by {
    changes_keep_pace(changes, work.moves, place, moments.get(level - 1) else 0, moment)
  }

  prove matching.were_held(work.problem.top_digit(place), rewrites(work, place), changes, counts)
}

// However the mat was finished, it has the trades that the school's numbers stand for.
pub proof fn school_numbers_fit_every_finished_mat(work: Work, place: Place, count: Int) {
  require route.is_finished(work.problem, work.mat)
  require school.are_school_numbers(work.problem, work.paper, place, count)
  claim paired(work, place) >= count
  claim work.mat.held(place) == school.last_number(work.problem, place)

  route.a_finished_mat_shows_the_answer(work.problem, work.mat)
  school.the_method_works(work.problem, place)
  prove work.mat.held(place) == school.last_number(work.problem, place)
  if count == 0 { return }
  if shown(work, place, 1) == work.mat.held(place) {
    // The column went straight to its last number.
    a_true_number_is_paired(work, place, 0)
  } else if place.larger() is some(source) {
    // The first number shows one of two trades, and no mat is finished without both.
    a_needed_split_was_made(work, place)
    a_needed_split_was_made(work, source)
    trades_may_be_written_in_any_order(work, place, 1)

    // The second is what the column holds.
    if count == 2 { a_true_number_is_paired(work, place, 1) }
  }
}

// So a right mark that's made early gets its partner, whichever way the blocks go from there.
pub proof fn a_right_mark_fits_every_finished_mat(work: Work, mark: Mark) {
  require route.is_finished(work.problem, work.mat)
  require school.is_right(work.problem, work.paper, mark)
  claim has_partner(work, mark)

  if mark is :crossing(place, level) { school_numbers_fit_every_finished_mat(work, place, level) }
  if mark is :rewrite(place, level) {
    school_numbers_fit_every_finished_mat(work, place, level + 1)
  }
}
