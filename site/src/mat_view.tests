import test_tabs { css, open_tab }

with test_tabs

test "the mat starts with the top number, and the tray has room for the bottom one" {
  tab = open_tab("/?sum=342-127")
  expect tab.texts(css(".tally b")) == ["0 thousands", "3 hundreds", "4 tens", "2 ones"]
  expect left_to_right.map(place => tab.count(css("#pile-{place.name} .block"))) == [0, 3, 4, 2]
  expect left_to_right.map(place => tab.count(css("#tray-{place.name} .slot"))) == [0, 1, 2, 7]
  expect tab.is_disabled("Join 10 ones") and tab.is_disabled("Put back 1 one")
}

test "a trade changes the blocks but not the total" {
  tab = open_tab("/?sum=342-127")
  tab.click("Break 1 ten")
  expect left_to_right.map(place => tab.count(css("#pile-{place.name} .block"))) == [0, 3, 3, 12]
  expect tab.texts(css(".tally small")) == ["worth 0", "worth 300", "worth 30", "worth 12"]
  expect tab.texts(css(".balance")) == ["342 on the mat + 0 taken away = 342"]
  tab.click("Join 10 ones")
  expect tab.texts(css(".tally b")) == ["0 thousands", "3 hundreds", "4 tens", "2 ones"]
}

test "blocks go to the tray, and come back if too many were taken" {
  tab = open_tab("/?sum=342-127")
  for _ in 0..3 { tab.click("Take 1 ten") }
  tab.click(css("#pile-ones"))
  expect tab.texts(css(".taken"))
    == ["none to take", "0 of 1 taken", "3 taken: 1 too many", "1 of 7 taken"]
  expect tab.count(css(".slot.filled")) == 4 and tab.count(css(".slot.extra")) == 1
  expect tab.texts(css(".balance")) == ["311 on the mat + 31 taken away = 342"]
  tab.click("Put back 1 ten")
  expect tab.texts(css(".balance")) == ["321 on the mat + 21 taken away = 342"]
}

test "blocks that don't fit in a column are still counted" {
  tab = open_tab("/?sum=342-127")
  for _ in 0..3 { tab.click("Break 1 ten") }
  expect tab.count(css("#pile-ones .block")) == 20
  expect tab.texts(css(".more")) == ["and 12 more"]
}

test "rods lie side by side inside their column" {
  tab = open_tab("/?sum=342-127")
  pile = tab.bounding_box(css("#pile-tens"))
  var edge = pile.x
  for nth in 1..=4 {
    rod = tab.bounding_box(css("#pile-tens .spot:nth-child({nth})"))
    expect edge < rod.x and rod.height > 5.0 * rod.width
    edge = rod.x + rod.width
  }

  expect edge < pile.x + pile.width
}
