// The Undo button and the Undo key, on the page.
import test_tabs { BrowserTab, css, open_tab }
import ./attempt { Trouble }
import ./page_steps {
  answer_digits, cursor_in, follow_hints, new_numbers, only_note_line, saved_trouble, take_away,
  type_on, with_finished_mat,
}
import ./random_work { state_of, take_turn, twins }

with test_tabs

test "Undo takes back a move, and a whole typed number" {
  tab = open_tab("/?sum=342-127")
  tab.click(css("#pile-thousands"))
  expect tab.is_disabled("Undo")
  tab.click("Break 1 ten")
  tab.click("Cross out 2 ones")
  tab.type("New number of ones", "1")
  tab.type("New number of ones", "12")
  tab.click("Undo")
  expect tab.value("New number of ones") == ""
  tab.press("ctrl+z")
  expect tab.count(css(".crossed")) == 0 and tab.count(css("#pile-ones .block")) == 12
  tab.click("Undo")
  expect tab.count(css("#pile-ones .block")) == 2 and tab.is_disabled("Undo")
}

test "Undo brings back a number that was overwritten on a later visit to its field" {
  tab = open_tab("/?sum=342-127")
  tab.type("Answer: ones", "5")
  tab.focus("Answer: tens")
  tab.type("Answer: ones", "1")
  tab.click("Undo")
  expect tab.value("Answer: ones") == "5"
}

test "Undo retraces what each visit to a field, and each Show me, left on the paper" {
  set_time_limit(120s)
  tab = open_tab("/?sum=58-23")
  for _ in 0..3 { tab.click("Take 1 one") }
  tab.click("Hint")
  fields = ["Answer: ones", "Answer: tens"]
  var earlier = List<List<Text>>()
  for turn in 10..50 {
    before = fields.map(field => tab.value(field))
    if fields.get(Random.below(3)) is some(field) {
      tab.focus("Hide hints")
      for keystrokes in ["{turn}", "{turn}0"] { tab.type(field, keystrokes) }
    } else if not tab.has_text(css(".lead"), "Take away") {
      tab.click("Show me")
    }

    if fields.map(field => tab.value(field)) != before { earlier.push(before) }
  }

  for before in earlier.reversed() {
    tab.click("Undo")
    expect fields.map(field => tab.value(field)) == before
  }
}

test "starting over clears the mat and the paper, and can be undone" {
  tab = open_tab("/?sum=342-127")
  tab.click("Take 1 hundred")
  tab.type("Answer: hundreds", "2")
  tab.click("Start over")
  expect tab.value("Answer: hundreds") == "" and tab.count(css("#pile-hundreds .block")) == 3
  tab.click("Undo")
  expect tab.value("Answer: hundreds") == "2" and tab.count(css("#pile-hundreds .block")) == 2
}

test "Start over clears the trouble, and undoing it keeps what came since too" {
  tab = open_tab("/?sum=53-27")
  follow_hints(tab, 1)
  tab.click("2 tens to take away: add a little 1")
  for _ in 0..2 { tab.click("Undo") }
  expect saved_trouble(tab, "53-27") == Trouble { show_me_steps: 1, slips: [:pay_back] }
  tab.click("Start over")
  expect saved_trouble(tab, "53-27") == Trouble {}
  tab.click("Show me")
  tab.type("Answer: ones", "4")
  for _ in 0..3 { tab.click("Undo") }
  expect saved_trouble(tab, "53-27")
    == Trouble { show_me_steps: 2, slips: [:upside_down, :pay_back] }
}

test "the Undo key saves nothing if there's nothing to undo" {
  tab = open_tab("/?sum=403-168")
  tab.press("ctrl+z")
  expect tab.stored(:local, "place-blocks") is none
}

test "a right top number is entered, and the Undo key takes back just that" {
  tab = open_tab("/?sum=53-27")
  tab.click("Break 1 ten")
  tab.click("Cross out 5 tens")
  type_on(tab, "4")
  expect new_numbers(tab) == ["4"] and tab.texts(css("#written-tens .tag")) == ["A"]
  expect cursor_in(tab) is none
  tab.press("ctrl+z")
  expect tab.value("New number of tens") == "" and tab.texts(css(".crossed")) == ["5"]
  expect tab.texts(css("#column-ones .tally b")) == ["13 ones"]
}

test "the Undo key takes back one number at a time from the field that the cursor went to" {
  tab = with_finished_mat(403, 168, ["hundred", "ten"])
  for number in ["3 ones", "4 hundreds"] { tab.click("Cross out {number}") }
  for key in ["3", "ctrl+z"] { tab.press(key) }
  expect new_numbers(tab).is_empty() and tab.texts(css(".crossed")) == ["4", "3"]

  tab.click("Answer: hundreds")
  for key in ["2", "3", "ctrl+z"] { tab.press(key) }
  expect answer_digits(tab) == ["2", "", ""]
  tab.click("Undo")
  expect answer_digits(tab) == ["", "", ""]
}

test "the Undo key takes back the newest step, and not what was typed in another field" {
  tab = open_tab("/?set=53-27")
  tab.click("Answer: ones")
  for key in ["7", "ctrl+a", "6"] { tab.press(key) }
  tab.click("Break 1 ten")
  tab.click("Cross out 5 tens")
  for key in ["6", "ctrl+z"] { tab.press(key) }
  expect tab.value("New number of tens") == "" and tab.texts(css(".crossed")) == ["5"]
  tab.press("ctrl+z")
  expect tab.count(css(".crossed")) == 0 and tab.value("Answer: ones") == "6"
  expect only_note_line(tab) == "53 − 27: started."
  tab.press("ctrl+z")
  expect tab.count(css("#pile-tens .block")) == 5 and tab.value("Answer: ones") == "6"
  tab.press("ctrl+z")
  expect tab.value("Answer: ones") == ""
}

fn answer_and_blocks(tab: BrowserTab) -> Text {
  blocks = tab.texts(css(".tally b"))[2..].join("|")
  "{tab.value("Answer: tens")}|{tab.value("Answer: ones")}|{blocks}"
}

test "the Undo key goes on from the answer to the blocks, and the redo keys do nothing" {
  tab = open_tab("/?set=53-27")
  tab.click("Break 1 ten")
  take_away(tab, 27)
  tab.click("Answer: tens")
  type_on(tab, "27")
  for left in [
    "2||2 tens|6 ones",
    "||2 tens|6 ones",
    "||3 tens|6 ones",
    "||4 tens|6 ones",
    "||4 tens|7 ones",
  ] {
    tab.press("ctrl+z")
    expect answer_and_blocks(tab) == left
  }

  for control in ["Answer: ones", "Answer: tens", "Hint"] {
    for key in ["ctrl+y", "ctrl+shift+z"] {
      tab.press_in(control, key)
      expect answer_and_blocks(tab) == "||4 tens|7 ones" and tab.is_focused(control)
    }
  }

  expect only_note_line(tab) == "53 − 27: started."
}

test "a number that's undone before it's entered is no slip" {
  tab = open_tab("/?sum=53-27")
  tab.type("Answer: ones", "4")
  tab.press("ctrl+z")
  tab.focus("Answer: tens")
  expect saved_trouble(tab, "53-27") == Trouble {}
}

test "a wrong number that the Undo key brings back was never entered, and is no slip" {
  tab = open_tab("/?set=53-27")
  tab.click("Answer: ones")
  for key in ["7", "backspace", "ctrl+z"] { tab.press(key) }
  expect tab.value("Answer: ones") == "7" and only_note_line(tab) == "53 − 27: started."
}

test "the Undo key does just what the button does, and neither it nor the redo keys make a slip" {
  set_time_limit(8m)
  [by_key, by_button] = twins()
  for turn in 0..150 {
    take_turn([by_key, by_button], turn)
    while Random.below(4) == 0 and by_button.is_enabled("Undo") {
      trouble = saved_trouble(by_key, "325-168")
      for key in ["ctrl+z", "ctrl+y", "ctrl+shift+z"] { by_key.press(key) }

      // This leaves the focus where it is, as a touch screen may.
      by_button.fire_event("Undo", "click")
      expect state_of(by_key) == state_of(by_button)
      if cursor_in(by_key) is not none and Random.below(2) == 0 {
        for tab in [by_key, by_button] { tab.press("enter") }
      }

      expect saved_trouble(by_key, "325-168") == trouble
    }
  }
}
