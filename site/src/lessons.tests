test "each example is of its own kind" (lesson: Lesson) {
  expect lesson_of(lesson.example()) == lesson
}

test "a zero that no trade passes through doesn't count" {
  expect lesson_of(Problem { start: 408, away: 163 }) == :one_trade
}

test "there's always another sum of the same size" (problem: Problem, seed: Int) {
  expect similar(problem, seed).columns() == problem.columns()
}
