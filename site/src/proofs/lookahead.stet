// What the claims of lookahead.stet mean, and its lemmas for the slips and the cursor.
part of lookahead

spec fn could_show_more(work: Work, place: Place) -> Bool {
  any stages: List<Stage> {
    any next: Stage { is_next_stage(work, place, stages, next) }
  }
}

// All the new numbers have stages, and at one that's further on the column holds something else.
spec fn is_next_stage(work: Work, place: Place, stages: [Stage], next: Stage) -> Bool {
  follows_the_mat(work, place, stages)
    and stages.size == work.paper.column(place).rewrites.size
    and matching.end(stages).leads_to(next)
    and next.leads_to(last_stage(work))
    and held_at(work, place, next) != shown(work, place, stages.size)
}

pub spec fn could_be_longer(work: Work, place: Place) -> Bool {
  work.paper.column(place).rewrites.last() is some(newest) and any longer: Int {
    is_start_of(newest, longer) and could_be_instead(work, place, longer)
  }
}

spec fn could_be_instead(work: Work, place: Place, number: Int) -> Bool {
  any stages: List<Stage> {
    any next: Stage { is_stage_instead(work, place, stages, next, number) }
  }
}

// The new numbers under the newest have stages, and `number` would have the next one.
spec fn is_stage_instead(
  work: Work,
  place: Place,
  stages: [Stage],
  next: Stage,
  number: Int,
) -> Bool {
  follows_the_mat(work, place, stages)
    and stages.size == work.paper.column(place).rewrites.size - 1
    and matching.end(stages).leads_to(next)
    and next.leads_to(last_stage(work))
    and number == held_at(work, place, next)
    and number != shown(work, place, stages.size)
}

// If a column's next number turns out to have a partner, there was more to show.
pub proof fn a_paired_number_was_left_to_show(
  work: Work,
  written: Work,
  place: Place,
  number: Number,
) {
  spec numbers = work.paper.column(place).rewrites

  require written.problem == work.problem and written.moves == work.moves
  require written.paper.column(place).rewrites == numbers + [number]
  require paired(written, place) > numbers.size

  claim could_show_more(work, place)

  prove every stages: List<Stage> {
    if follows_the_mat(written, place, stages) and stages.size > numbers.size {
      is_next_stage(work, place, stages[..numbers.size], stages[numbers.size])
    }
  }
}

// If a whole number has a partner, it's found from its first digits.
pub proof fn a_longer_number_is_found(
  typed: Work,
  meant: Work,
  place: Place,
  under: List<Number>,
  start: Number,
  whole: Number,
) {
  require meant.problem == typed.problem and meant.moves == typed.moves
  require typed.paper.column(place).rewrites == under + [start]
  require meant.paper.column(place).rewrites == under + [whole]
  require is_start_of(start, whole)

  claim if paired(meant, place) > under.size { could_be_longer(typed, place) }

  prove every stages: List<Stage> {
    if follows_the_mat(meant, place, stages) and stages.size > under.size {
      is_stage_instead(typed, place, stages[..under.size], stages[under.size], whole)
    }
  }
}
