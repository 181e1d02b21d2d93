import ./samples { Whim, moved, wander }

test "work comes back as it was left" (problem: Problem, whims: List<Whim>, trouble: Trouble) {
  attempt = Attempt { work: wander(problem, whims), trouble }
  var shelf = Shelf()
  shelf.keep(Attempt { work: Work(problem) })
  shelf.keep(attempt)
  expect json.decode<Shelf>(json.encode(shelf)).attempt_at(problem) == attempt
}

test "only the latest 30 sums are kept" {
  var shelf = Shelf()
  for away in 1..=31 {
    shelf.keep(Attempt { work: moved(50, away, [:split(:tens)]) })
  }

  expect shelf.attempt_at(Problem { start: 50, away: 1 }).work.is_fresh()
  expect not shelf.attempt_at(Problem { start: 50, away: 2 }).work.is_fresh()
}

test "only the set that was last opened is spared, and it counts toward the 30" {
  var shelf = Shelf()
  for lines in ["50-1\n50-3", "50-2\n9-9"] { shelf.open_set(PracticeSet.read(lines)) }
  for away in 1..=32 {
    shelf.keep(Attempt { work: moved(50, away, [:split(:tens)]) })
  }

  expect shelf.sheets.size == 30
  expect shelf.sheets[..2].map(sheet => sheet.problem.slug()) == ["50-2", "50-4"]
}
