// The tens column of 403, after both trades.
fn rewritten_twice() -> Paper {
  var paper = Paper()
  paper.apply(:cross_out(:tens))
  paper.apply(:rewrite(:tens, 0, 10))
  paper.apply(:cross_out(:tens))
  paper.apply(:rewrite(:tens, 1, 9))
  paper
}

test "a number can be crossed out and rewritten twice" {
  paper = rewritten_twice()
  expect paper.column(:tens) == Column { rewrites: [10, 9] }
  expect paper.marks(:tens)
    == [Mark.crossing(:tens, 0), :rewrite(:tens, 0), :crossing(:tens, 1), :rewrite(:tens, 1)]
  expect paper.marks(:ones).is_empty()
}

test "erasing a number takes what's above it, and leaves the crossing below" {
  var paper = rewritten_twice()
  paper.apply(:erase(:rewrite(:tens, 0)))
  expect paper.marks(:tens) == [Mark.crossing(:tens, 0)]
}

test "there's no room for a new number until the old one is crossed out" {
  var paper = Paper()
  paper.apply(:rewrite(:ones, 0, 13))
  expect paper == Paper()
}

test "any mark can be erased" (strokes: List<Stroke>, place: Place) {
  var paper = Paper()
  for stroke in strokes { paper.apply(stroke) }
  for mark in paper.marks(place) {
    paper.apply(:erase(mark))
    expect not paper.marks(place).has(mark)
  }

  expect paper.column(place) == Column {}
}
