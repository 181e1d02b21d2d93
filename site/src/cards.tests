import ./samples { moved, rewriting }

fn outline(work: Work) -> List<(Text, Bool)> {
  cards(work).map(card => (card.title, card.is_early))
}

test "each column's early crossings-out and new numbers share one card" {
  work = moved(403, 168, []).after(rewriting(:tens, [10, 9]) + rewriting(:ones, [13]))
  expect outline(work) == [
    ("Ones: crossed out 3, wrote 13", true),
    ("Tens: crossed out 0, wrote 10, crossed out 10, wrote 9", true),
  ]

  expect cards(work)[0].explanation.contains("we have no tens yet")
}

test "a mistake keeps a card of its own, above an early mark" {
  expect outline(moved(52, 27, []).after(rewriting(:ones, [11])))
    == [("Ones: crossed out 2", true), ("Ones: wrote 11", false)]
  expect outline(moved(58, 23, []).after(rewriting(:tens, [4])))
    == [("Tens: crossed out 5", false), ("Tens: wrote 4", false)]
}

test "an answer digit's card is calm only if the digit is right" {
  work = moved(52, 27, [])
    .after(rewriting(:ones, [12]) + [:pencil(:answer(:ones, 5)), :pencil(:answer(:tens, 3))])
  expect outline(work) == [
    ("Ones: crossed out 2, wrote 12", true),
    ("Ones: wrote 5 in the answer", true),
    ("Tens: wrote 3 in the answer", false),
  ]
}
