import ./samples { Whim, moved, wander }

test "work comes back as it was left" (problem: Problem, whims: List<Whim>, trouble: Trouble) {
  attempt = Attempt { work: wander(problem, whims), trouble }
  var shelf = Shelf()
  shelf.keep(Attempt { work: Work(problem) }, none)
  shelf.keep(attempt, none)
  expect json.decode<Shelf>(json.encode(shelf)).attempt_at(problem) == attempt
}

test "only the latest 30 sums are kept" {
  var shelf = Shelf()
  for away in 1..=31 {
    shelf.keep(Attempt { work: moved(50, away, [:split(:tens)]) }, none)
  }

  expect shelf.attempt_at(Problem { start: 50, away: 1 }).work.is_fresh()
  expect not shelf.attempt_at(Problem { start: 50, away: 2 }).work.is_fresh()
}

test "only the set that was last opened is spared, and it counts toward the 30" {
  var shelf = Shelf()
  for lines in ["50-1\n50-3", "50-2\n9-9"] { shelf.open_set(PracticeSet.read(lines)) }
  for away in 1..=32 {
    shelf.keep(Attempt { work: moved(50, away, [:split(:tens)]) }, none)
  }

  expect shelf.sheets.size == 30
  expect shelf.sheets[..2].map(sheet => sheet.problem.slug()) == ["50-2", "50-4"]
}

// Twelve sums of the sixty from 99 − 1 to 99 − 60, so that two sets may share any number of them.
type SetStart = Int where 1 <= it <= 49

fn twelve_from(first: SetStart) -> PracticeSet {
  PracticeSet.read(List.filled_by(12, index => "99-{first + index}").join("\n"))
}

test "working through a set loses none of it or of the last opened, and the limit holds" (
  here: SetStart,
  elsewhere: SetStart,
) {
  (on_screen, last_opened) = (twelve_from(here), twelve_from(elsewhere))
  var shelf = Shelf()

  // Half of each set is the oldest work on a full shelf.
  for sum in on_screen.sums[..6] + last_opened.sums[..6] {
    shelf.keep(Attempt { work: moved(99, sum.away, [:split(:tens)]) }, none)
  }

  for away in 1..=30 - shelf.sheets.size {
    shelf.keep(Attempt { work: moved(50, away, [:split(:tens)]) }, none)
  }

  shelf.open_set(last_opened)
  for sum in on_screen.sums.reversed() {
    started = (on_screen.sums + last_opened.sums).filter(other => shelf.find(other) is not none)
    shelf.keep(Attempt { work: moved(99, sum.away, [:remove(:ones, 1)]) }, on_screen)
    expect (started + [sum]).all(other => shelf.find(other) is not none)
    expect shelf.sheets.size == 30
  }
}
