// When a number that's being typed is entered, on the page.
import test_tabs { css, open_tab }
import ./attempt { Trouble }
import ./page_steps { cursor_in, new_numbers, only_note_line, saved_trouble, type_on }
import ./random_work { state_of, take_turn, twins }

with test_tabs

test "a typed number is judged only once it's entered or left" {
  tab = open_tab("/?sum=53-27")
  tab.click("Cross out 3 ones")
  for keystrokes in ["1", "13"] { tab.type("New number of ones", keystrokes) }
  for keystrokes in ["7", "", "4"] { tab.type("Answer: ones", keystrokes) }
  expect saved_trouble(tab, "53-27") == Trouble {}
  match each("enter", "field", "mat") {
    "enter" => tab.press("enter")
    "field" => tab.focus("Answer: tens")
    else => tab.click("Break 1 ten")
  }

  expect saved_trouble(tab, "53-27") == Trouble { slips: [:answer_digit] }
}

test "a number is entered by a tap elsewhere that leaves the focus in its field" {
  tab = open_tab("/?sum=53-27")
  tab.type("Answer: ones", "4")
  tab.fire_event(each("Break 1 ten", "Start over"), "click")
  tab.fire_event("Undo", "click")
  expect cursor_in(tab) == "Answer: ones"
  expect saved_trouble(tab, "53-27") == Trouble { slips: [:upside_down] }
}

test "a number that's left by going Back counts against its own sum" {
  tab = open_tab("/?sum=58-23")
  tab.click("New sum")
  tab.type("Start with", "53")
  tab.type("Take away", "27")
  tab.click("Set it out")
  tab.type("Answer: ones", "4")
  tab.back()
  expect saved_trouble(tab, "53-27") == Trouble { slips: [:upside_down] }
  expect tab.is_disabled("Start over")
}

test "a wrong number keeps the cursor, and is no slip until it's entered" {
  tab = open_tab("/?set=53-27")
  tab.click("Break 1 ten")
  tab.click("Cross out 5 tens")
  type_on(tab, "6")
  expect cursor_in(tab) == "New number of tens"
  tab.press("backspace")
  type_on(tab, "4")
  expect cursor_in(tab) is none and new_numbers(tab) == ["4"]
  expect only_note_line(tab) == "53 − 27: started."
  tab.click("Answer: ones")
  type_on(tab, "7")
  expect cursor_in(tab) == "Answer: ones"
  tab.press("enter")
  expect only_note_line(tab) == "53 − 27: started. Slips: answer digit."
}

test "more presses of Enter don't cross out a right number that was reached by deleting" {
  tab = open_tab("/?set=53-27")
  tab.click("Break 1 ten")
  tab.click("Cross out 5 tens")
  for key in ["6", "4", "left", "backspace"] { tab.press(key) }
  for _ in 0..3 {
    tab.press("enter")
    expect new_numbers(tab) == ["4"] and tab.texts(css(".crossed")) == ["5"]
  }

  expect tab.texts(css("#written-tens .tag")) == ["A"]
  expect only_note_line(tab) == "53 − 27: started."
}

test "Enter crosses out a number that has waited for it only after Tab has gone to that number" {
  tab = open_tab("/?set=423-168")
  tab.click("Break 1 ten")
  tab.click("Cross out 2 tens")
  for key in ["1", "enter", "enter"] { tab.press(key) }
  expect new_numbers(tab) == ["1"] and tab.texts(css(".crossed")) == ["2"]
  for key in each("shift+tab", "shift+tab shift+tab tab").words() { tab.press(key) }
  tab.press("enter")
  expect tab.texts(css(".crossed")) == ["2", "1"]
}

test "once a number is entered, Enter does nothing, whatever the number and however it got there" {
  set_time_limit(8m)
  tab = open_tab("/?sum=325-168")
  for turn in 0..200 {
    was_in_field = cursor_in(tab) is not none
    take_turn([tab], turn)
    if was_in_field and tab.count(css("button:focus")) == 0 and Random.below(2) == 0 {
      tab.press("enter")
      entered = state_of(tab)
      for _ in 0..2 {
        tab.press("enter")
        expect state_of(tab) == entered
      }
    }
  }
}

test "looking at another window changes nothing, whenever it happens" {
  set_time_limit(8m)
  [steady, distracted] = twins()
  for turn in 0..200 {
    take_turn([steady, distracted], turn)

    // A field gets these events when its window loses the focus and regains it.
    if cursor_in(distracted) is some(field) {
      for event in ["blur", "focus"] { distracted.fire_event(field, event) }
    }

    expect state_of(distracted) == state_of(steady)
  }
}

test "Enter has a number judged, but its Undo step goes on" {
  tab = open_tab("/?set=53-27")
  tab.click("Answer: ones")
  for key in ["7", "enter", "1"] { tab.press(key) }
  expect tab.value("Answer: ones") == "71"
  tab.press("ctrl+z")
  expect tab.value("Answer: ones") == ""
  expect only_note_line(tab) == "53 − 27: started. Slips: answer digit."
}

test "leaving its field has a number judged, and ends its Undo step too" {
  tab = open_tab("/?set=53-27")
  tab.click("Answer: ones")
  type_on(tab, "7")
  for box in ["Answer: tens", "Answer: ones"] { tab.click(box) }
  for key in ["ctrl+a", "8"] { tab.press(key) }
  for left in ["7", ""] {
    tab.press("ctrl+z")
    expect tab.value("Answer: ones") == left
  }

  expect only_note_line(tab) == "53 − 27: started. Slips: answer digit."
}

test "emptying a field is an Undo step of its own, but has nothing judged" {
  tab = open_tab("/?set=53-27")
  tab.click("Answer: ones")
  for key in ["7", "backspace", "8"] { tab.press(key) }
  for left in ["", "7", ""] {
    tab.press("ctrl+z")
    expect tab.value("Answer: ones") == left
  }

  expect only_note_line(tab) == "53 − 27: not started."
}

test "a number that was being typed at a reload isn't judged until it's typed again" {
  tab = open_tab("/?set=53-27")
  tab.type("Answer: ones", "4")
  tab.reload()
  tab.click("Answer: ones")
  tab.press("enter")
  expect tab.value("Answer: ones") == "4" and only_note_line(tab) == "53 − 27: started."
  tab.click("Answer: ones")
  for key in ["end", "backspace", "4", "enter"] { tab.press(key) }
  expect only_note_line(tab) == "53 − 27: started. Slips: upside down."
}
