import ./samples { Whim, moved, wander }

test "work comes back as it was left" (problem: Problem, whims: List<Whim>) {
  work = wander(problem, whims)
  var shelf = Shelf()
  shelf.keep(Work(problem))
  shelf.keep(work)
  expect json.decode<Shelf>(json.encode(shelf)).work_on(problem) == work
}

test "only the latest 30 sums are kept" {
  var shelf = Shelf()
  for away in 1..=31 { shelf.keep(moved(50, away, [:split(:tens)])) }
  expect shelf.work_on(Problem { start: 50, away: 1 }).is_fresh()
  expect not shelf.work_on(Problem { start: 50, away: 2 }).is_fresh()
}
