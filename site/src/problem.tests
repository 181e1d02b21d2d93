test "numbers are read as people type them" {
  expect Problem.read(" 2,003 ", "0045") == Problem { start: 2003, away: 45 }
  expect Problem.read("7", "7").answer() == 0
}

test "a problem that blocks can't show is refused" {
  for typed in ["", "4.5", "4,5", "-3", "ten"] {
    expect Problem.read(typed, "1") fails Refusal.not_a_number
  }

  expect Problem.read("10000", "1") fails Refusal.too_large
  expect Problem.read("12", "0") fails Refusal.nothing_taken
  expect Problem.read("12", "13") fails Refusal.too_few_blocks
}

test "a link gives its problem back" (problem: Problem) {
  expect Problem.from_slug(problem.slug()) == problem
}

expect Problem.from_slug("403") is none
expect Problem { start: 100, away: 1 }.columns() == [Place.hundreds, :tens, :ones]
