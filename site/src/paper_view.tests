import test_tabs { BrowserTab, css, open_tab }
import ./page_steps { only_note_line, open_on, saved_trouble }

with test_tabs

test "the paper sets the sum out in columns" {
  tab = open_tab("/?sum=342-127")
  expect tab.texts(css(".tops .figure")) == ["3", "4", "2"]
  expect tab.texts(css(".bottom .figure")) == ["1", "2", "7"]
}

test "a round bottom number shows all its digits, and no zero in front" {
  tab = open_tab("/?sum=1000-100")
  expect tab.texts(css(".tops .figure")) == ["1", "0", "0", "0"]
  expect tab.texts(css(".bottom .figure")) == ["1", "0", "0"]
}

test "a 0 can become 10 and then 9 before either trade is made" {
  tab = open_tab("/?sum=403-168")
  for (before, after) in [("0", "10"), ("10", "9")] {
    tab.click("Cross out {before} tens")
    tab.type("New number of tens", after)
    tab.press("enter")
  }

  expect tab.texts(css("#written-tens .tag")) == ["?", "?"]
  tab.click("Break 1 hundred")
  tab.click("Break 1 ten")
  expect tab.texts(css("#written-tens .tag")) == ["A", "B"]
}

test "a rewrite gets its trade's letter, whichever comes first" {
  tab = open_tab("/?sum=342-127")
  tab.click("Cross out 4 tens")
  expect tab.is_focused("New number of tens")
  tab.type("New number of tens", "3")
  expect tab.texts(css("#written-tens .tag")) == ["?"]
  tab.click("Break 1 ten")
  expect tab.texts(css("#written-tens .tag")) == ["A"]
  tab.click("Cross out 2 ones")
  tab.type("New number of ones", "12")
  expect tab.texts(css("#written-ones .tag")) == ["A"]
  expect tab.texts(css(".crossed")) == ["4", "2"]
}

test "a wrong number stays open to be corrected, and a right one can be crossed out" {
  tab = open_tab("/?sum=342-127")
  tab.click("Break 1 ten")
  tab.click("Cross out 2 ones")
  tab.type("New number of ones", "10")
  tab.press("enter")
  expect tab.value("New number of ones") == "10"
  tab.type("New number of ones", "712")
  for key in ["left", "left", "backspace", "enter", "shift+tab"] { tab.press(key) }
  expect tab.is_focused("Cross out 12 ones")
  expect tab.texts(css(".crossed")) == ["2"]
}

test "a field stays open when the first digit of a number happens to have a partner" {
  tab = open_tab("/?sum=342-127")
  tab.click("Break 1 hundred")
  for _ in 0..3 { tab.click("Break 1 ten") }
  for (before, after) in [("4", "3"), ("3", "2"), ("2", "1")] {
    tab.click("Answer: ones")
    tab.click("Cross out {before} tens")
    tab.type("New number of tens", after)
  }

  expect tab.texts(css("#written-tens .tag")) == ["B", "C", "D"]
  tab.type("New number of tens", "11")
  expect tab.texts(css("#written-tens .tag")) == ["B", "C", "A", "D"]
}

test "a number that has just been typed is crossed out by a tap, unless it's wrong" {
  tab = open_tab("/?sum=403-168")
  tab.click("Break 1 hundred")
  tab.click("Break 1 ten")
  tab.click("Cross out 0 tens")
  tab.type("New number of tens", "11")
  tab.click("New number of tens")
  expect tab.texts(css(".crossed")) == ["0"]
  if each(true, false) {
    tab.type("New number of tens", "10")
    tab.click("Cross out 10 tens")
  } else {
    tab.type("New number of tens", "110")
    for key in ["left", "backspace"] { tab.press(key) }
    tab.click("New number of tens")
  }

  expect tab.texts(css(".crossed")) == ["0", "10"]
  expect tab.is_focused("New number of tens") and tab.value("New number of tens") == ""
}

test "a second tap erases a crossing and what's above it" {
  tab = open_tab("/?sum=342-127")
  tab.click("Cross out 4 tens")
  tab.type("New number of tens", "3")
  tab.click("Cross out 4 tens")
  expect tab.texts(css(".tops .figure")) == ["3", "4", "2"]
  expect tab.count(css(".crossed")) == 0 and tab.count(css(".tops input")) == 0
}

test "an answer digit is ticked once the blocks agree, and letters aren't written" {
  tab = open_tab("/?sum=342-127")
  tab.type("Answer: hundreds", "2")
  expect tab.texts(css("#written-hundreds .tag")) == ["?"]
  tab.click("Take 1 hundred")
  expect tab.texts(css("#written-hundreds .tag")) == ["✓"]
  tab.type("Answer: hundreds", "2x")
  expect tab.value("Answer: hundreds") == "2"
  tab.type("Answer: hundreds", "")
  expect tab.count(css("#written-hundreds .tag")) == 0
}

// Types a key at a time, wherever the cursor is.
fn type_on(tab: BrowserTab, digits: Str) {
  for digit in digits.chars { tab.press("{digit}") }
}

// The name of the field that has the cursor.
fn cursor_in(tab: BrowserTab) -> Text? {
  if tab.count(css("input:focus")) == 0 { none } else { tab.name_of(css("input:focus")) }
}

fn answer(tab: BrowserTab) -> List<Text> {
  ["hundreds", "tens", "ones"].map(place => tab.value("Answer: {place}"))
}

fn new_numbers(tab: BrowserTab) -> List<Text> { tab.texts(css(".tops button.penciled")) }

fn take_away(tab: BrowserTab, away: Int) {
  for place in Place.all {
    for _ in 0..away / place.worth % 10 { tab.click("Take 1 {place.one}") }
  }
}

fn with_finished_mat(start: Int, away: Int, broken: [Str]) -> BrowserTab {
  tab = open_tab("/?sum={start}-{away}")
  for block in broken { tab.click("Break 1 {block}") }
  take_away(tab, away)
  tab
}

test "a right top number is entered, and the Undo key takes back just that" {
  tab = open_tab("/?sum=53-27")
  tab.click("Break 1 ten")
  tab.click("Cross out 5 tens")
  type_on(tab, "4")
  expect new_numbers(tab) == ["4"] and tab.texts(css("#written-tens .tag")) == ["A"]
  expect cursor_in(tab) is none
  tab.press("ctrl+z")
  expect tab.value("New number of tens") == "" and tab.texts(css(".crossed")) == ["5"]
  expect tab.texts(css("#column-ones .tally b")) == ["13 ones"]
}

test "the cursor goes to each crossing-out that's waiting, from the left" {
  tab = open_tab("/?sum=403-168")
  for number in ["4 hundreds", "0 tens", "3 ones"] { tab.click("Cross out {number}") }
  type_on(tab, "13")
  expect cursor_in(tab) == "New number of hundreds"
  type_on(tab, "3")
  expect cursor_in(tab) == "New number of tens"
  type_on(tab, "9")
  expect cursor_in(tab) is none and new_numbers(tab) == ["3", "9", "13"]
  expect tab.count(css(".strays li")) == 3
  expect tab.texts(css(".strays li.early b")) == [
    "Ones: crossed out 3, wrote 13",
    "Tens: crossed out 0, wrote 9",
    "Hundreds: crossed out 4, wrote 3",
  ]
}

test "an answer is typed straight through from any box, and undone a digit at a time" {
  tab = with_finished_mat(403, 168, ["hundred", "ten"])
  (first, digits, undone) =
    each(("hundreds", "235", "2|3|"), ("ones", "532", "|3|5"), ("tens", "325", "2|3|"))
  tab.click("Answer: {first}")
  type_on(tab, digits)
  expect answer(tab) == ["2", "3", "5"] and cursor_in(tab) is none
  tab.press("ctrl+z")
  expect answer(tab).join("|") == undone
}

test "the Undo key takes back one number at a time from the field that the cursor went to" {
  tab = with_finished_mat(403, 168, ["hundred", "ten"])
  for number in ["3 ones", "4 hundreds"] { tab.click("Cross out {number}") }
  for key in ["3", "ctrl+z"] { tab.press(key) }
  expect new_numbers(tab).is_empty() and tab.texts(css(".crossed")) == ["4", "3"]

  tab.click("Answer: hundreds")
  for key in ["2", "3", "ctrl+z"] { tab.press(key) }
  expect answer(tab) == ["2", "", ""]
  tab.click("Undo")
  expect answer(tab) == ["", "", ""]
}

test "the Undo key takes back the newest step, and not what was typed in another field" {
  tab = open_tab("/?set=53-27")
  tab.click("Answer: ones")
  for key in ["7", "ctrl+a", "6"] { tab.press(key) }
  tab.click("Break 1 ten")
  tab.click("Cross out 5 tens")
  for key in ["6", "ctrl+z"] { tab.press(key) }
  expect tab.value("New number of tens") == "" and tab.texts(css(".crossed")) == ["5"]
  tab.press("ctrl+z")
  expect tab.count(css(".crossed")) == 0 and tab.value("Answer: ones") == "6"
  expect only_note_line(tab) == "53 − 27: started."
  tab.press("ctrl+z")
  expect tab.count(css("#pile-tens .block")) == 5 and tab.value("Answer: ones") == "6"
  tab.press("ctrl+z")
  expect tab.value("Answer: ones") == ""
}

fn answer_and_blocks(tab: BrowserTab) -> Text {
  blocks = tab.texts(css(".tally b"))[2..].join("|")
  "{tab.value("Answer: tens")}|{tab.value("Answer: ones")}|{blocks}"
}

test "the Undo key goes on from the answer to the blocks, and the redo keys do nothing" {
  tab = open_tab("/?set=53-27")
  tab.click("Break 1 ten")
  take_away(tab, 27)
  tab.click("Answer: tens")
  type_on(tab, "27")
  for left in [
    "2||2 tens|6 ones",
    "||2 tens|6 ones",
    "||3 tens|6 ones",
    "||4 tens|6 ones",
    "||4 tens|7 ones",
  ] {
    tab.press("ctrl+z")
    expect answer_and_blocks(tab) == left
  }

  for control in ["Answer: ones", "Answer: tens", "Hint"] {
    for key in ["ctrl+y", "ctrl+shift+z"] {
      tab.press_in(control, key)
      expect answer_and_blocks(tab) == "||4 tens|7 ones" and tab.is_focused(control)
    }
  }

  expect only_note_line(tab) == "53 − 27: started."
}

test "a wrong number that the Undo key brings back was never entered, and is no slip" {
  tab = open_tab("/?set=53-27")
  tab.click("Answer: ones")
  for key in ["7", "backspace", "ctrl+z"] { tab.press(key) }
  expect tab.value("Answer: ones") == "7" and only_note_line(tab) == "53 − 27: started."
}

test "the cursor goes on to another box only if the mat is finished, and skips front zeros" {
  tab = open_tab("/?sum=58-23")
  take_away(tab, 3)
  tab.type("Answer: ones", "5")
  expect cursor_in(tab) is none

  front_zeros = with_finished_mat(105, 98, ["hundred", "ten"])
  front_zeros.type("Answer: ones", "7")
  expect cursor_in(front_zeros) is none

  middle_zero = with_finished_mat(305, 101, [])
  middle_zero.type("Answer: ones", "4")
  expect cursor_in(middle_zero) == "Answer: tens"
}

test "a wrong number keeps the cursor, and is no slip until it's entered" {
  tab = open_tab("/?set=53-27")
  tab.click("Break 1 ten")
  tab.click("Cross out 5 tens")
  type_on(tab, "6")
  expect cursor_in(tab) == "New number of tens"
  tab.press("backspace")
  type_on(tab, "4")
  expect cursor_in(tab) is none and new_numbers(tab) == ["4"]
  expect only_note_line(tab) == "53 − 27: started."
  tab.click("Answer: ones")
  type_on(tab, "7")
  expect cursor_in(tab) == "Answer: ones"
  tab.press("enter")
  expect only_note_line(tab) == "53 − 27: started. Slips: answer digit."
}

test "a right number isn't cut short when its first digit is right too" {
  tab = open_tab("/?set=325-168")
  for number in ["3 hundreds", "5 ones", "2 tens"] { tab.click("Cross out {number}") }
  tens = each("11", "12")
  type_on(tab, "{tens}215")
  expect new_numbers(tab) == ["2", tens, "15"]
  expect only_note_line(tab) == "325 − 168: started."
}

test "deleting down to a right number, tapping it and typing a letter don't move on" {
  tab = with_finished_mat(53, 27, ["ten"])
  for number in ["3 ones", "5 tens"] { tab.click("Cross out {number}") }
  for (field, right) in [("New number of tens", "4"), ("Answer: ones", "6")] {
    tab.type(field, "7{right}")
    for key in ["left", "backspace", "x"] {
      tab.press(key)
      expect cursor_in(tab) == field
    }

    expect tab.value(field) == right
  }

  tab.click("Answer: tens")
  tab.click("Answer: ones")
  expect cursor_in(tab) == "Answer: ones"
}

test "a right digit that's typed or pasted over a longer number moves on" {
  tab = with_finished_mat(53, 27, ["ten"])
  tab.type("Answer: ones", "16")
  tab.press("ctrl+a")
  if each(true, false) { type_on(tab, "6") } else { tab.paste("Answer: ones", "6") }
  expect cursor_in(tab) == "Answer: tens"
}

test "Show me never moves the cursor on" {
  tab = with_finished_mat(53, 27, ["ten"])
  for number in ["3 ones", "5 tens"] { tab.click("Cross out {number}") }
  tab.click("Hint")
  for _ in 0..3 {
    tab.click("Show me")
    expect tab.is_focused("Show me")
  }

  expect new_numbers(tab) == ["4", "13"] and tab.value("Answer: ones") == "6"
}

test "with no field to go to, Enter marks nothing and Tab goes on from the same place" {
  tab = open_tab("/?sum=53-27")
  tab.click("Cross out 5 tens")
  for key in ["4", "enter", "space", "tab"] { tab.press(key) }
  expect tab.texts(css(".crossed")) == ["5"]
  expect tab.is_focused("2 tens to take away: add a little 1")
  for key in ["tab", "2", "enter", "tab"] { tab.press(key) }
  expect tab.value("Answer: tens") == "2" and tab.is_focused("Cross out 3 ones")
}

test "more presses of Enter don't cross out a right number that was reached by deleting" {
  tab = open_tab("/?set=53-27")
  tab.click("Break 1 ten")
  tab.click("Cross out 5 tens")
  for key in ["6", "4", "left", "backspace"] { tab.press(key) }
  for _ in 0..3 {
    tab.press("enter")
    expect new_numbers(tab) == ["4"] and tab.texts(css(".crossed")) == ["5"]
  }

  expect tab.texts(css("#written-tens .tag")) == ["A"]
  expect only_note_line(tab) == "53 − 27: started."
}

test "Enter crosses out a number that has waited for it only after Tab has gone to that number" {
  tab = open_tab("/?set=423-168")
  tab.click("Break 1 ten")
  tab.click("Cross out 2 tens")
  for key in ["1", "enter", "enter"] { tab.press(key) }
  expect new_numbers(tab) == ["1"] and tab.texts(css(".crossed")) == ["2"]
  for key in each("shift+tab", "shift+tab shift+tab tab").words() { tab.press(key) }
  tab.press("enter")
  expect tab.texts(css(".crossed")) == ["2", "1"]
}

test "on a phone, the last number leaves no field with the cursor, and the page doesn't scroll" {
  tab = open_on(:phone, "/?set=53-27")
  for number in ["5 tens", "3 ones"] { tab.tap("Cross out {number}") }
  type_on(tab, "134")
  expect new_numbers(tab) == ["4", "13"] and cursor_in(tab) is none
  tab.tap("Answer: ones")
  type_on(tab, "6")
  expect cursor_in(tab) is none and tab.bounding_box(css("html")).y == 0.0
}

// Two browsers on one sum, which are given the same random work. Its tens may become 1, 11 or 12.
fn twins() -> [BrowserTab; 2] {
  [open_tab("/?sum=325-168", browser: "one"), open_tab("/?sum=325-168", browser: "other")]
}

const field_keys: List<Text> = ["1", "1", "2", "5", "7", "backspace", "enter"]

const controls: List<Text> = [
  "#column-hundreds .trade:last-child",
  "#column-tens .trade:last-child",
  "#written-hundreds .tops :first-child > button",
  "#written-tens .tops :first-child > button",
  "#written-tens .tops :nth-child(2) > button",
  "#written-ones .tops :first-child > button",
  "#rewrite-tens",
  "#answer-tens",
  "#answer-ones",
  ".toolbar button:first-child",
]

// Presses a key or a control in both. Starting over now and then keeps some of the marks right.
fn take_turn(tabs: [BrowserTab], turn: Int) {
  if turn % 25 == 24 and tabs[0].is_enabled("Start over") {
    for tab in tabs {
      tab.click("Start over")

      // Otherwise Undo could bring back the slips from before.
      tab.reload()
    }
  } else if cursor_in(tabs[0]) is not none and Random.below(4) > 0 {
    key = field_keys[Random.below(field_keys.size)]
    for tab in tabs { tab.press(key) }
  } else {
    usable = controls.filter(control => tabs[0].count(css("{control}:enabled")) == 1)
    control = usable[Random.below(usable.size)]
    for tab in tabs { tab.click(css(control)) }
  }
}

// What's shown, where the cursor is, and what's saved, which includes the slips.
fn state_of(tab: BrowserTab) -> (Text, Text?, Text?) {
  (tab.screen(), cursor_in(tab), tab.stored(:local, "place-blocks"))
}

test "looking at another window changes nothing, whenever it happens" {
  set_time_limit(8m)
  [steady, distracted] = twins()
  for turn in 0..200 {
    take_turn([steady, distracted], turn)

    // A field gets these events when its window loses the focus and regains it.
    if cursor_in(distracted) is some(field) {
      for event in ["blur", "focus"] { distracted.fire_event(field, event) }
    }

    expect state_of(distracted) == state_of(steady)
  }
}

test "once a number is entered, Enter does nothing, whatever the number and however it got there" {
  set_time_limit(8m)
  tab = open_tab("/?sum=325-168")
  for turn in 0..200 {
    was_in_field = cursor_in(tab) is not none
    take_turn([tab], turn)
    if was_in_field and tab.count(css("button:focus")) == 0 and Random.below(2) == 0 {
      tab.press("enter")
      entered = state_of(tab)
      for _ in 0..2 {
        tab.press("enter")
        expect state_of(tab) == entered
      }
    }
  }
}

test "the Undo key does just what the button does, and neither it nor the redo keys make a slip" {
  set_time_limit(8m)
  [by_key, by_button] = twins()
  for turn in 0..150 {
    take_turn([by_key, by_button], turn)
    while Random.below(4) == 0 and by_button.is_enabled("Undo") {
      trouble = saved_trouble(by_key, "325-168")
      for key in ["ctrl+z", "ctrl+y", "ctrl+shift+z"] { by_key.press(key) }

      // This leaves the focus where it is, as a touch screen may.
      by_button.fire_event("Undo", "click")
      expect state_of(by_key) == state_of(by_button)
      if cursor_in(by_key) is not none and Random.below(2) == 0 {
        for tab in [by_key, by_button] { tab.press("enter") }
      }

      expect saved_trouble(by_key, "325-168") == trouble
    }
  }
}
