// What the page tests do to a tab and ask of it, where more than one file needs the same.
import json
import test_tabs { BrowserTab, css, open_blank_tab }
import ./attempt { Trouble }
import ./problem { Problem }
import ./shelf { Shelf }

// The two screens that the page has to fit.
pub table Screen | width: Int | height: Int {
  phone          | 390        | 664
  laptop         | 1366       | 650
}

pub fn open_on(screen: Screen, address: Str) -> BrowserTab {
  tab = open_blank_tab()
  if screen == :phone { tab.add_touch_screen() }
  tab.resize(screen.width, screen.height)
  tab.visit(address)
  tab
}

// Turns the hints on, and presses Show me this many times.
pub fn follow_hints(tab: BrowserTab, steps: Int) {
  tab.click("Hint")
  for _ in 0..steps { tab.click("Show me") }
}

// The lines of the note for the teacher, which has to be copied just as it's shown.
pub fn read_note(tab: BrowserTab) -> List<Text> {
  tab.click(css(".strip button", text: "Note for the teacher"))
  tab.click("Copy note")
  note = tab.copied() else panic("nothing was copied")
  expect tab.texts(css(".note")) == [note.replace("\n", " ")]
  tab.click("Close")
  note.split('\n').list().map(line => "{line}")
}

// What the note says about a set's only sum, which isn't done.
pub fn only_note_line(tab: BrowserTab) -> Text {
  note = read_note(tab)
  expect note.size == 2 and note[0] == "Subtraction practice: 0 of 1 done"
  note[1]
}

// The slips and Show me steps that are saved for a sum such as "53-27". Opening the note would
// leave the field, and so enter its number, but this touches nothing.
pub fn saved_trouble(tab: BrowserTab, sum: Str) -> Trouble {
  shelf = json.decode<Shelf>(tab.stored(:local, "place-blocks") else panic("nothing was saved"))
  shelf.attempt_at(Problem.from_slug(sum) else panic("that isn't a sum")).trouble
}
