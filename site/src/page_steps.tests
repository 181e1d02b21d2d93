// What the page tests do to a tab and ask of it, where more than one file needs the same.
import json
import test_tabs { BrowserTab, css, open_blank_tab, open_tab }
import ./attempt { Trouble }
import ./places { Place }
import ./problem { Problem }
import ./shelf { Shelf }

// The two screens that the page has to fit.
pub table Screen | width: Int | height: Int {
  phone          | 390        | 664
  laptop         | 1366       | 650
}

pub fn open_on(screen: Screen, address: Str) -> BrowserTab {
  tab = open_blank_tab()
  if screen == :phone { tab.add_touch_screen() }
  tab.resize(screen.width, screen.height)
  tab.visit(address)
  tab
}

// Turns the hints on, and presses Show me this many times.
pub fn follow_hints(tab: BrowserTab, steps: Int) {
  tab.click("Hint")
  for _ in 0..steps { tab.click("Show me") }
}

// The lines of the note for the teacher, which has to be copied just as it's shown.
pub fn read_note(tab: BrowserTab) -> List<Text> {
  tab.click(css(".strip button", text: "Note for the teacher"))
  tab.click("Copy note")
  note = tab.copied() else panic("nothing was copied")
  expect tab.texts(css(".note")) == [note.replace("\n", " ")]
  tab.click("Close")
  note.split('\n').list().map(line => "{line}")
}

// What the note says about a set's only sum, which isn't done.
pub fn only_note_line(tab: BrowserTab) -> Text {
  note = read_note(tab)
  expect note.size == 2 and note[0] == "Subtraction practice: 0 of 1 done"
  note[1]
}

// The slips and Show me steps that are saved for a sum such as "53-27". Opening the note would
// leave the field, and so enter its number, but this touches nothing.
pub fn saved_trouble(tab: BrowserTab, sum: Str) -> Trouble {
  shelf = json.decode<Shelf>(tab.stored(:local, "place-blocks") else panic("nothing was saved"))
  shelf.attempt_at(Problem.from_slug(sum) else panic("that isn't a sum")).trouble
}

// Types a key at a time, wherever the cursor is.
pub fn type_on(tab: BrowserTab, digits: Str) {
  for digit in digits.chars { tab.press("{digit}") }
}

// The name of the field that has the cursor.
pub fn cursor_in(tab: BrowserTab) -> Text? {
  if tab.count(css("input:focus")) == 0 { none } else { tab.name_of(css("input:focus")) }
}

pub fn answer_digits(tab: BrowserTab) -> List<Text> {
  ["hundreds", "tens", "ones"].map(place => tab.value("Answer: {place}"))
}

// The new top numbers that have been entered, and are no longer in a field.
pub fn new_numbers(tab: BrowserTab) -> List<Text> { tab.texts(css(".tops button.penciled")) }

pub fn take_away(tab: BrowserTab, away: Int) {
  for place in Place.all {
    for _ in 0..away / place.worth % 10 { tab.click("Take 1 {place.one}") }
  }
}

pub fn with_finished_mat(start: Int, away: Int, broken: [Str]) -> BrowserTab {
  tab = open_tab("/?sum={start}-{away}")
  for block in broken { tab.click("Break 1 {block}") }
  take_away(tab, away)
  tab
}
