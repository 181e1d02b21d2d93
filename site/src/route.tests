const across_zero = Problem { start: 403, away: 168 }

test "a fresh mat is worked from the ones up" {
  expect moves_to_finish(across_zero, Mat(403)) == [
    Move.split(:hundreds), :split(:tens), :remove(:ones, 8), :remove(:tens, 6),
    :remove(:hundreds, 1),
  ]
}

test "two zeros are crossed one column at a time" {
  expect moves_to_finish(Problem { start: 1000, away: 1 }, Mat(1000))
    == [Move.split(:thousands), :split(:hundreds), :split(:tens), :remove(:ones, 1)]
}

test "work that was done in another order is kept" {
  mat = Mat(403).after(:remove(:hundreds, 1)).after(:remove(:ones, 3)).after(:split(:hundreds))
  expect moves_to_finish(across_zero, mat)
    == [Move.split(:tens), :remove(:ones, 5), :remove(:tens, 6)]
}

test "a trade that wasn't needed is joined back" {
  expect next_move(Problem { start: 58, away: 23 }, Mat(58).after(:split(:tens)))
    == Move.join(:ones)
}

test "blocks that shouldn't have gone come back first, since a trade may need them" {
  mat = Mat(403).after(:remove(:hundreds, 4))
  expect next_move(across_zero, mat) == Move.put_back(:hundreds, 3)
}

test "a needless trade is undone before other work, but ten tens stay if the ones need one" {
  expect next_move(Problem { start: 458, away: 123 }, Mat(458).after(:split(:hundreds)))
    == Move.join(:tens)
  expect next_move(Problem { start: 403, away: 108 }, Mat(403).after(:split(:hundreds)))
    == Move.split(:tens)
}
