// The ways of writing a column's trades that are sure to be accepted.
part of pairing

// A new number that's what the column now holds has a partner, if those under it have.
pub proof fn a_true_number_is_paired(work: Work, place: Place, level: Size) {
  require level < work.paper.column(place).rewrites.size and level <= paired(work, place)
  require shown(work, place, level + 1) == work.mat.held(place) and jump(work, place, level) != 0
  claim level < paired(work, place)

  the_last_stage_is_the_mat(work, place)
  prove every stages: List<Stage> {
    if follows_the_mat(work, place, stages) and stages.size == level { level < paired(work, place) }
  } by {
    prove follows_the_mat(work, place, stages + [last_stage(work)])
  }
}

pub spec fn jump(work: Work, place: Place, level: Int) -> Int {
  shown(work, place, level + 1) - shown(work, place, level)
}

// Each of the lowest new numbers differs from the one under it, and is what the column held after
// that many trades. So one may stand for any number of them.
pub spec fn was_copied(work: Work, place: Place, moments: [Size]) -> Bool {
  made = trades_made(work)
  moments.size <= work.paper.column(place).rewrites.size and every level, moment in moments {
    (moments.get(level - 1) else 0) <= moment <= made.size
      and shown(work, place, level + 1)
        == work.problem.top_digit(place) + made[..moment].sum(move => move.gain(place))
      and jump(work, place, level) != 0
  }
}

pub proof fn numbers_copied_from_the_mat_stay_paired(work: Work, place: Place, moments: [Size]) {
  require was_copied(work, place, moments)
  claim paired(work, place) >= moments.size

  stages = moments.map(moment => Stage { left: moment, right: moment })
  prove every level, moment in moments {
    shown(work, place, level + 1) == held_at(work, place, stages[level])
  } by {
    the_sides_add_up(trades_made(work)[..moment], place)
  }

  prove follows_the_mat(work, place, stages)
}

// However the mat was finished, it has the trades that the school's numbers stand for.
pub proof fn school_numbers_fit_every_finished_mat(work: Work, place: Place, count: Int) {
  require route.is_finished(work.problem, work.mat)
  require school.are_school_numbers(work.problem, work.paper, place, count)
  claim paired(work, place) >= count
  claim work.mat.held(place) == school.last_number(work.problem, place)

  route.a_finished_mat_shows_the_answer(work.problem, work.mat)
  school.the_method_works(work.problem, place)
  prove work.mat.held(place) == school.last_number(work.problem, place)
  if count == 0 { return }
  if shown(work, place, 1) == work.mat.held(place) {
    // The column went straight to its last number.
    a_true_number_is_paired(work, place, 0)
  } else {
    // The first number shows all the trading on one side, and none on the other.
    needed_trades_last(work, place)
    made = trades_made(work).size
    halfway = if jump(work, place, 0) > 0 {
      Stage { left: made, right: 0 }
    } else {
      Stage { left: 0, right: made }
    }

    prove follows_the_mat(work, place, [halfway])

    // The second is what the column holds.
    if count == 2 { a_true_number_is_paired(work, place, 1) }
  }
}

// So a right mark that's made early gets its partner, whichever way the blocks go from there.
pub proof fn a_right_mark_fits_every_finished_mat(work: Work, mark: Mark) {
  require route.is_finished(work.problem, work.mat)
  require school.is_right(work.problem, work.paper, mark)
  claim has_partner(work, mark)

  if mark is :crossing(place, level) { school_numbers_fit_every_finished_mat(work, place, level) }
  if mark is :rewrite(place, level) {
    school_numbers_fit_every_finished_mat(work, place, level + 1)
  }
}
