// Random keys and presses, for the tests that something holds whatever the parent has done.
import test_tabs { BrowserTab, css, open_tab }
import ./page_steps { cursor_in }

// Two browsers on one sum, which are given the same random work. Its tens may become 1, 11 or 12.
pub fn twins() -> [BrowserTab; 2] {
  [open_tab("/?sum=325-168", browser: "one"), open_tab("/?sum=325-168", browser: "other")]
}

const field_keys: List<Text> = ["1", "1", "2", "5", "7", "backspace", "enter"]

fn controls() -> List<Text> {
  [
    "Break 1 hundred",
    "Break 1 ten",
    top_number("hundreds", level: 0),
    top_number("tens", level: 0),
    top_number("tens", level: 1),
    top_number("ones", level: 0),
    "New number of tens",
    "Answer: tens",
    "Answer: ones",
    "Undo",
  ]
}

// Its label won't do, since that has whatever number was written.
fn top_number(place: Str, level: Int) -> Text {
  css("#written-{place} .tops :nth-child({level + 1}) > button")
}

// Presses a key or a control in both. Starting over now and then keeps some of the marks right.
pub fn take_turn(tabs: [BrowserTab], turn: Int) {
  if turn % 25 == 24 and tabs[0].is_enabled("Start over") {
    for tab in tabs {
      tab.click("Start over")

      // Otherwise Undo could bring back the slips from before.
      tab.reload()
    }
  } else if cursor_in(tabs[0]) is not none and Random.below(4) > 0 {
    key = field_keys[Random.below(field_keys.size)]
    for tab in tabs { tab.press(key) }
  } else {
    usable =
      controls().filter(control => tabs[0].count(control) == 1 and tabs[0].is_enabled(control))
    control = usable[Random.below(usable.size)]
    for tab in tabs { tab.click(control) }
  }
}

// What's shown, where the cursor is, and what's saved, which includes the slips.
pub fn state_of(tab: BrowserTab) -> (Text, Text?, Text?) {
  (tab.screen(), cursor_in(tab), tab.stored(:local, "place-blocks"))
}
