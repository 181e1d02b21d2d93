// Where the cursor goes after a number, on the page. cursor.tests has the rules behind that.
import test_tabs { css, open_tab }
import ./page_steps {
  answer_digits, cursor_in, new_numbers, only_note_line, open_on, take_away, type_on,
  with_finished_mat,
}

with test_tabs

test "the cursor goes to each crossing-out that's waiting, from the left" {
  tab = open_tab("/?sum=403-168")
  for number in ["4 hundreds", "0 tens", "3 ones"] { tab.click("Cross out {number}") }
  type_on(tab, "13")
  expect cursor_in(tab) == "New number of hundreds"
  type_on(tab, "3")
  expect cursor_in(tab) == "New number of tens"
  type_on(tab, "9")
  expect cursor_in(tab) is none and new_numbers(tab) == ["3", "9", "13"]
  expect tab.count(css(".strays li")) == 3
  expect tab.texts(css(".strays li.early b")) == [
    "Ones: crossed out 3, wrote 13",
    "Tens: crossed out 0, wrote 9",
    "Hundreds: crossed out 4, wrote 3",
  ]
}

test "an answer is typed straight through from any box, and undone a digit at a time" {
  tab = with_finished_mat(403, 168, ["hundred", "ten"])
  (first, digits, undone) =
    each(("hundreds", "235", "2|3|"), ("ones", "532", "|3|5"), ("tens", "325", "2|3|"))
  tab.click("Answer: {first}")
  type_on(tab, digits)
  expect answer_digits(tab) == ["2", "3", "5"] and cursor_in(tab) is none
  tab.press("ctrl+z")
  expect answer_digits(tab).join("|") == undone
}

test "the cursor goes on to another box only if the mat is finished, and skips front zeros" {
  tab = open_tab("/?sum=58-23")
  take_away(tab, 3)
  tab.type("Answer: ones", "5")
  expect cursor_in(tab) is none

  front_zeros = with_finished_mat(105, 98, ["hundred", "ten"])
  front_zeros.type("Answer: ones", "7")
  expect cursor_in(front_zeros) is none

  middle_zero = with_finished_mat(305, 101, [])
  middle_zero.type("Answer: ones", "4")
  expect cursor_in(middle_zero) == "Answer: tens"
}

test "a right number isn't cut short when its first digit is right too" {
  tab = open_tab("/?set=325-168")
  for number in ["3 hundreds", "5 ones", "2 tens"] { tab.click("Cross out {number}") }
  tens = each("11", "12")
  type_on(tab, "{tens}215")
  expect new_numbers(tab) == ["2", tens, "15"]
  expect only_note_line(tab) == "325 − 168: started."
}

test "deleting down to a right number, tapping it and typing a letter don't move on" {
  tab = with_finished_mat(53, 27, ["ten"])
  for number in ["3 ones", "5 tens"] { tab.click("Cross out {number}") }
  for (field, right) in [("New number of tens", "4"), ("Answer: ones", "6")] {
    tab.type(field, "7{right}")
    for key in ["left", "backspace", "x"] {
      tab.press(key)
      expect cursor_in(tab) == field
    }

    expect tab.value(field) == right
  }

  tab.click("Answer: tens")
  tab.click("Answer: ones")
  expect cursor_in(tab) == "Answer: ones"
}

test "a right digit that's typed or pasted over a longer number moves on" {
  tab = with_finished_mat(53, 27, ["ten"])
  tab.type("Answer: ones", "16")
  tab.press("ctrl+a")
  if each(true, false) { type_on(tab, "6") } else { tab.paste("Answer: ones", "6") }
  expect cursor_in(tab) == "Answer: tens"
}

test "Show me never moves the cursor on" {
  tab = with_finished_mat(53, 27, ["ten"])
  for number in ["3 ones", "5 tens"] { tab.click("Cross out {number}") }
  tab.click("Hint")
  for _ in 0..3 {
    tab.click("Show me")
    expect tab.is_focused("Show me")
  }

  expect new_numbers(tab) == ["4", "13"] and tab.value("Answer: ones") == "6"
}

test "with no field to go to, Enter marks nothing and Tab goes on from the same place" {
  tab = open_tab("/?sum=53-27")
  tab.click("Cross out 5 tens")
  for key in ["4", "enter", "space", "tab"] { tab.press(key) }
  expect tab.texts(css(".crossed")) == ["5"]
  expect tab.is_focused("2 tens to take away: add a little 1")
  for key in ["tab", "2", "enter", "tab"] { tab.press(key) }
  expect tab.value("Answer: tens") == "2" and tab.is_focused("Cross out 3 ones")
}

test "on a phone, the last number leaves no field with the cursor, and the page doesn't scroll" {
  tab = open_on(:phone, "/?set=53-27")
  for number in ["5 tens", "3 ones"] { tab.tap("Cross out {number}") }
  type_on(tab, "134")
  expect new_numbers(tab) == ["4", "13"] and cursor_in(tab) is none
  tab.tap("Answer: ones")
  type_on(tab, "6")
  expect cursor_in(tab) is none and tab.bounding_box(css("html")).y == 0.0
}
