test "a trade across a zero goes by way of the empty column" {
  mat = Mat(403)
  expect not mat.allows(:split(:tens))
  traded = mat.after(:split(:hundreds)).after(:split(:tens))
  expect traded.remaining == Counts { hundreds: 3, tens: 9, ones: 13 }
}

test "two trades give the same mat in either order" {
  expected = Counts { hundreds: 4, tens: 12, ones: 12 }
  expect Mat(532).after(:split(:tens)).after(:split(:hundreds)).remaining == expected
  expect Mat(532).after(:split(:hundreds)).after(:split(:tens)).remaining == expected
}

test "joining undoes a split" {
  expect Mat(1000).after(:split(:thousands)).after(:join(:hundreds)) == Mat(1000)
}

test "removed blocks go to the tray, and can come back" {
  mat = Mat(58).after(:remove(:ones, 5)).after(:put_back(:ones, 2))
  expect mat.remaining == Counts { tens: 5, ones: 5 }
  expect mat.removed == Counts { ones: 3 }
}

test "a move without its blocks is refused" {
  moves: List<Move> = [
    :split(:ones), :split(:hundreds), :join(:ones),
    :remove(:tens, 6), :remove(:tens, -1), :put_back(:ones, 1),
  ]
  for move in moves { expect not Mat(59).allows(move) }
}
