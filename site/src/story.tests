import ./samples { moved, rewriting }

expect [0, 1, 25, 26].map(index => letter(index)) == ["A", "B", "Z", "A2"]

fn remarks(work: Work) -> List<Text> { entries(work).filter_map(entry => entry.remark) }

test "a 9 over a 0 is listed under both of its trades" {
  work = moved(403, 168, [:split(:hundreds), :split(:tens)])
    .after(rewriting(:tens, [9]) + rewriting(:ones, [13]))
  expect entries(work).map(entry => entry.marks.join("; ")) == [
    "Tens: crossed out 0, wrote 9",
    "Tens: crossed out 0, wrote 9; Ones: crossed out 3, wrote 13",
  ]
  expect remarks(work) == ["Not written yet in the hundreds."]
}

test "trades that cancel out ask for no marks" {
  work = moved(58, 23, [:split(:tens), :join(:ones)])
  expect entries(work).map(entry => entry.action)
    == ["Broke 1 ten into 10 ones", "Joined 10 ones into 1 ten"]
  expect remarks(work) == List.filled(2, "Another trade cancels this, so it needs no marks.")
}

test "taking away says what has to come before its digit" {
  work = moved(1342, 1127, [
    :remove(:ones, 2), :remove(:hundreds, 3), :remove(:tens, 2), :remove(:thousands, 1),
  ])
  expect remarks(work) == [
    "Take 5 more before you write.",
    "Put 2 back before you write.",
    "This column has a trade to come.",
    "A 0 at the front needn't be written.",
  ]
}

test "a column with nothing taken is listed only once its digit is written" {
  work = moved(58, 3, [:remove(:tens, 1), :put_back(:tens, 1)])
  expect entries(work).is_empty()
  expect entries(work.after([:pencil(:answer(:tens, 5))])).map(entry => entry.action)
    == ["Took away 0 tens"]
}
