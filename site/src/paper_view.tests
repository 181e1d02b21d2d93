import test_tabs { css, open_tab }

with test_tabs

test "the paper sets the sum out in columns" {
  tab = open_tab("/?sum=342-127")
  expect tab.texts(css(".tops .figure")) == ["3", "4", "2"]
  expect tab.texts(css(".bottom .figure")) == ["1", "2", "7"]
}

test "a round bottom number shows all its digits, and no zero in front" {
  tab = open_tab("/?sum=1000-100")
  expect tab.texts(css(".tops .figure")) == ["1", "0", "0", "0"]
  expect tab.texts(css(".bottom .figure")) == ["1", "0", "0"]
}

test "a 0 can become 10 and then 9 before either trade is made" {
  tab = open_tab("/?sum=403-168")
  for (before, after) in [("0", "10"), ("10", "9")] {
    tab.click("Cross out {before} tens")
    tab.type("New number of tens", after)
    tab.press("enter")
  }

  expect tab.texts(css("#written-tens .tag")) == ["?", "?"]
  tab.click("Break 1 hundred")
  tab.click("Break 1 ten")
  expect tab.texts(css("#written-tens .tag")) == ["A", "B"]
}

test "a rewrite gets its trade's letter, whichever comes first" {
  tab = open_tab("/?sum=342-127")
  tab.click("Cross out 4 tens")
  expect tab.is_focused("New number of tens")
  tab.type("New number of tens", "3")
  expect tab.texts(css("#written-tens .tag")) == ["?"]
  tab.click("Break 1 ten")
  expect tab.texts(css("#written-tens .tag")) == ["A"]
  tab.click("Cross out 2 ones")
  tab.type("New number of ones", "12")
  expect tab.texts(css("#written-ones .tag")) == ["A"]
  expect tab.texts(css(".crossed")) == ["4", "2"]
}

test "a wrong number stays open to be corrected, and a right one can be crossed out" {
  tab = open_tab("/?sum=342-127")
  tab.click("Break 1 ten")
  tab.click("Cross out 2 ones")
  tab.type("New number of ones", "10")
  tab.press("enter")
  expect tab.value("New number of ones") == "10"
  tab.type("New number of ones", "712")
  for key in ["left", "left", "backspace", "enter", "shift+tab"] { tab.press(key) }
  expect tab.is_focused("Cross out 12 ones")
  expect tab.texts(css(".crossed")) == ["2"]
}

test "a field stays open when the first digit of a number happens to have a partner" {
  tab = open_tab("/?sum=342-127")
  tab.click("Break 1 hundred")
  for _ in 0..3 { tab.click("Break 1 ten") }
  for (before, after) in [("4", "3"), ("3", "2"), ("2", "1")] {
    tab.click("Answer: ones")
    tab.click("Cross out {before} tens")
    tab.type("New number of tens", after)
  }

  expect tab.texts(css("#written-tens .tag")) == ["B", "C", "D"]
  tab.type("New number of tens", "11")
  expect tab.texts(css("#written-tens .tag")) == ["B", "C", "A", "D"]
}

test "a number that has just been typed is crossed out by a tap, unless it's wrong" {
  tab = open_tab("/?sum=403-168")
  tab.click("Break 1 hundred")
  tab.click("Break 1 ten")
  tab.click("Cross out 0 tens")
  tab.type("New number of tens", "11")
  tab.click("New number of tens")
  expect tab.texts(css(".crossed")) == ["0"]
  if each(true, false) {
    tab.type("New number of tens", "10")
    tab.click("Cross out 10 tens")
  } else {
    tab.type("New number of tens", "110")
    for key in ["left", "backspace"] { tab.press(key) }
    tab.click("New number of tens")
  }

  expect tab.texts(css(".crossed")) == ["0", "10"]
  expect tab.is_focused("New number of tens") and tab.value("New number of tens") == ""
}

test "a second tap erases a crossing and what's above it" {
  tab = open_tab("/?sum=342-127")
  tab.click("Cross out 4 tens")
  tab.type("New number of tens", "3")
  tab.click("Cross out 4 tens")
  expect tab.texts(css(".tops .figure")) == ["3", "4", "2"]
  expect tab.count(css(".crossed")) == 0 and tab.count(css(".tops input")) == 0
}

test "an answer digit is ticked once the blocks agree, and letters aren't written" {
  tab = open_tab("/?sum=342-127")
  tab.type("Answer: hundreds", "2")
  expect tab.texts(css("#written-hundreds .tag")) == ["?"]
  tab.click("Take 1 hundred")
  expect tab.texts(css("#written-hundreds .tag")) == ["✓"]
  tab.type("Answer: hundreds", "2x")
  expect tab.value("Answer: hundreds") == "2"
  tab.type("Answer: hundreds", "")
  expect tab.count(css("#written-hundreds .tag")) == 0
}
