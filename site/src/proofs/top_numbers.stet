// What the claims mean by a top number. It shares no code with `number_at`, which it checks.
part of top_numbers

// The number that someone would read at this level of a column.
pub spec fn shown(work: Work, place: Place, level: Int) -> Int {
  work.paper.column(place).rewrites.get(level - 1) else work.problem.top_digit(place)
}
