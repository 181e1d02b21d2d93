// The two examples at the top of README.md, step by step.
import test_tabs { css, open_tab }
import ./page_steps { cursor_in, follow_hints, new_numbers, read_note, take_away, type_on }

with test_tabs

test "one sum goes from its link to every mark having a partner" {
  tab = open_tab("/?sum=53-27")
  expect tab.texts(css(".tally b"))[2..] == ["5 tens", "3 ones"]
  tab.click("Break 1 ten")
  expect tab.texts(css(".tally b"))[2..] == ["4 tens", "13 ones"]
  for (crossed, number) in [("5 tens", "4"), ("3 ones", "13")] {
    tab.click("Cross out {crossed}")
    type_on(tab, number)
  }

  expect new_numbers(tab) == ["4", "13"] and tab.texts(css(".tops .tag")) == ["A", "A"]
  take_away(tab, 27)
  expect tab.texts(css(".tally b"))[2..] == ["2 tens", "6 ones"]
  tab.click("Answer: ones")
  type_on(tab, "6")
  expect cursor_in(tab) == "Answer: tens"
  type_on(tab, "2")
  expect tab.texts(css(".lead")) == ["53 − 27 = 26, and every mark has a partner!"]
}

test "a teacher makes a set, and a family copies its note" {
  teacher = open_tab("/")
  for button in ["New sum", "Make a set"] { teacher.click(button) }
  teacher.type("Sums, one to a line", "58 - 23\n72 - 45\n403 - 168")
  teacher.click("Copy link")
  address = "/?set=58-23_72-45_403-168"
  expect teacher.copied() is some(link) and link.ends_with(address)

  family = open_tab(address, browser: "family")
  follow_hints(family, 4)
  family.click("Next sum")
  family.type("Answer: ones", "3")
  family.press("enter")
  expect read_note(family) == [
    "Subtraction practice: 1 of 3 done",
    "58 − 23: done. Show me: 4.",
    "72 − 45: started. Slips: upside down.",
    "403 − 168: not started.",
  ]
}
