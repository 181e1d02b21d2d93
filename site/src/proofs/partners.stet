// What it means for a mark to have a partner, and what follows from that. The claims of
// pairing.stet hold its code to these definitions, none of which runs.
part of pairing

// The highest true number may be crossed out just if the column no longer holds that many.
pub spec fn has_partner(work: Work, mark: Mark) -> Bool {
  match mark {
    :rewrite(place, level) => level < paired(work, place)
    :crossing(place, level) => level < paired(work, place)
      or (level == paired(work, place) and shown(work, place, level) != work.mat.held(place))
    :payback(_) => false
    :answer(place) => is_answered(work, place)
  }
}

pub spec fn is_stray(work: Work, mark: Mark) -> Bool {
  work.paper.has(mark) and not has_partner(work, mark)
}

// How many of a column's new numbers have partners. They're the lowest ones, as far up as the
// blocks could have gone as they say.
pub spec fn paired(work: Work, place: Place) -> Int {
  opaque

  claim 0 <= result <= work.paper.column(place).rewrites.size
  claim are_possible(work, place, result)
  claim every stages: List<Stage> {
    if follows_the_mat(work, place, stages) { stages.size <= result }
  }

  most_possible(work, place, work.paper.column(place).rewrites.size)
}

spec fn are_possible(work: Work, place: Place, count: Int) -> Bool {
  any stages: List<Stage> {
    follows_the_mat(work, place, stages) and stages.size == count
  }
}

spec fn most_possible(work: Work, place: Place, limit: Size) -> Size {
  claim result <= limit and are_possible(work, place, result) by {
    prove follows_the_mat(work, place, [])
  }

  claim every count in 0..=limit {
    if are_possible(work, place, count) { count <= result }
  }

  if limit == 0 or are_possible(work, place, limit) { return limit }
  most_possible(work, place, limit - 1)
}

// Each of the lowest new numbers differs from the one under it, and is what the column would hold
// at a stage that's further on.
pub spec fn follows_the_mat(work: Work, place: Place, stages: [Stage]) -> Bool {
  stages.size <= work.paper.column(place).rewrites.size and every level, stage in stages {
    stage_at(stages, level).leads_to(stage)
      and stage.leads_to(last_stage(work))
      and shown(work, place, level + 1) == held_at(work, place, stage)
      and shown(work, place, level + 1) != shown(work, place, level)
  }
}

// What a column would hold, if its trading on each side had got only as far as this stage.
pub spec fn held_at(work: Work, place: Place, stage: Stage) -> Int {
  made = trades_made(work)
  work.problem.top_digit(place)
    + gained(made[..min(stage.left, made.size)], place, :left)
    + gained(made[..min(stage.right, made.size)], place, :right)
}

pub spec fn last_stage(work: Work) -> Stage {
  Stage { left: trades_made(work).size, right: trades_made(work).size }
}

spec fn gained(moves: [Move], place: Place, side: Side) -> Int {
  moves.sum(move => gain_from(move, place, side))
}

// What a step did to a column. That's 0 unless it's a trade that was really made.
spec fn gain_by(work: Work, step: Step, place: Place) -> Int {
  if step is :trade(at) and trades_made(work).get(at) is some(move) { move.gain(place) } else { 0 }
}

spec fn trades_made(work: Work) -> [Move] {
  work.moves.filter(move => move is :split(_) | :join(_))
}

// Trading never adds to what the mat is worth, so no number that says it did has a partner.
pub proof fn no_number_is_worth_more_than_the_start(work: Work, place: Place, level: Size) {
  require has_partner(work, :rewrite(place, level))
  claim shown(work, place, level + 1) * place.worth <= work.problem.start

  prove every stage: Stage {
    if stage.leads_to(last_stage(work)) {
      held_at(work, place, stage) * place.worth <= work.problem.start
    }
  } by {
    a_side_gives_only_what_it_has(work, place, stage.left)
    a_side_gives_only_what_it_has(work, place, stage.right)
  }
}

// One trade can't be written down twice in a column.
pub proof fn no_trade_is_written_twice(
  work: Work,
  place: Place,
  lower: Size,
  upper: Size,
  step: Step,
) {
  require lower < upper
  claim not (partners(work, :rewrite(place, lower)).has(step)
    and partners(work, :rewrite(place, upper)).has(step))

  stages = reading(work, place)
  if upper < stages.size { stages_only_advance(work, place, stages, lower + 1, upper) }
}

// A crossing has the same partners as the number that replaced it.
pub proof fn a_crossing_goes_with_its_number(work: Work, place: Place, level: Size) {
  require has_partner(work, :rewrite(place, level))
  claim partners(work, :crossing(place, level)) == partners(work, :rewrite(place, level))
}
