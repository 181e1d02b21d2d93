import test_tabs { css, open_tab }
import ./page_steps { only_note_line, type_on }

with test_tabs

test "each move is listed with its marks, and with those that it lacks" {
  tab = open_tab("/?sum=342-127")
  tab.click("Take 1 hundred")
  tab.click("Break 1 ten")
  expect tab.texts(css(".partners b")) == ["Took away 1 hundred", "Broke 1 ten into 10 ones"]
  expect tab.texts(css(".remark"))
    == ["Not written yet in the answer.", "Not written yet in the tens or the ones."]

  expect tab.texts(css(".partners .tag")) == ["−", "A"]
  tab.click("Cross out 4 tens")
  tab.type("New number of tens", "3")
  tab.type("Answer: hundreds", "2")
  expect tab.texts(css(".written"))
    == ["Hundreds: wrote 2 in the answer", "Tens: crossed out 4, wrote 3"]
  expect tab.texts(css(".remark")) == ["Not written yet in the ones."]
  expect tab.texts(css(".partners .tag")) == ["✓", "A"]
  expect tab.count(css(".strays li")) == 0
}

test "the marks of another method are explained, and can be erased" {
  tab = open_tab("/?sum=342-127")
  tab.click("Break 1 ten")
  tab.click("Cross out 2 ones")
  tab.type("New number of ones", "10")
  tab.click("2 tens to take away: add a little 1")
  expect tab.texts(css(".strays b")) == ["Ones: wrote 10", "Tens: put a little 1 by the 2"]
  expect tab.texts(css(".strays q")) == [
    "We got 10 new ones, but we already had 2. Let's count them all together.",
    "We didn't borrow, so there's nothing to pay back. We only swap our own blocks, and the bottom number stays the same.",
  ]

  expect tab.count(css(".early")) == 0
  tab.click("Erase Ones: wrote 10")
  expect tab.value("New number of ones") == ""
  expect tab.texts(css(".strays b")) == ["Tens: put a little 1 by the 2"]
}

test "a late crossing-out for a detour has a card until its number is written, and is no slip" {
  tab = open_tab("/?set=58-23")
  for control in ["Break 1 ten", "Join 10 ones", "Cross out 5 tens"] { tab.click(control) }
  expect tab.texts(css(".strays b")) == ["Tens: crossed out 5"]
  expect tab.texts(css(".strays button")) == ["Erase"]
  type_on(tab, "4")
  expect tab.count(css(".strays li")) == 0
  tab.click("Cross out 4 tens")
  type_on(tab, "5")
  expect tab.texts(css("#written-tens .tops .figure")) == ["5", "4", "5"]
  expect tab.texts(css("#written-tens .tag")) == ["A", "B"]
  expect only_note_line(tab) == "58 − 23: started."
}
