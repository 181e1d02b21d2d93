import test_tabs { BrowserTab, css, open_tab }
import ./page_steps { Screen, follow_hints, open_on }

with test_tabs

fn open_sum(tab: BrowserTab) -> Text { tab.texts(css(".paper h2"))[0] }

test "Next sum skips those that are done, and goes round to the start" {
  tab = open_tab("/?set=9-1_9-2_9-3_9-4")
  expect open_sum(tab) == "9 − 1" and not tab.is_visible("Next sum")
  expect tab.texts(css(".pick b")) == ["9 − 1", "9 − 2", "9 − 3", "9 − 4"]
  tab.click("Take 1 one")
  for label in ["9 − 3: not started", "9 − 2: not started"] {
    tab.click(label)
    follow_hints(tab, 2)
  }

  expect tab.texts(css(".pick small")) == ["started", "done", "done", "not started"]
  expect tab.texts(css(".summary")) == ["2 of 4 done"]
  for next in ["9 − 4", "9 − 1"] {
    tab.click("Next sum")
    expect open_sum(tab) == next and tab.texts(css("[aria-current] b")) == [next]
    follow_hints(tab, if next == "9 − 1" { 1 } else { 2 })
  }

  expect tab.texts(css(".summary")) == ["4 of 4 done"] and not tab.is_visible("Next sum")
}

test "the link opens the first sum that isn't done, but a reload stays where it was" {
  tab = open_tab("/?set=9-1_9-2")
  follow_hints(tab, 2)
  tab.reload()
  expect open_sum(tab) == "9 − 1"
  tab.visit("/?set=9-1_9-2")
  expect open_sum(tab) == "9 − 2"
  follow_hints(tab, 2)
  tab.reload()
  expect open_sum(tab) == "9 − 2"
  tab.visit(each("/?set=9-1_9-2", "/?set=9-1_9-2&sum=9-3"))
  expect open_sum(tab) == "9 − 1" and tab.count(css(".alert")) == 0
}

test "choosing a sum leaves the set, and Back returns to it with the same work" {
  tab = open_tab("/?set=58-23_403-168")
  tab.click("403 − 168: not started")
  tab.click("New sum")
  tab.click(css(".lesson b", text: "403 − 168"))
  expect tab.count(css(".strip")) == 0 and tab.address() == "/?sum=403-168"
  tab.click("Break 1 hundred")
  tab.back()
  expect tab.texts(css(".pick small")) == ["not started", "started"]
}

test "a damaged set's link gives a warning and no strip" {
  tab = open_tab("/?set={each("58-23_20-30", "58-23_58-23", "")}")
  expect tab.has_text(css(".alert"), "That link doesn't have a sum")
  expect tab.count(css(".strip")) == 0
}

test "the strip follows another tab's work, without moving this tab to another sum" {
  (first, second) = (open_tab("/?set=9-1_9-2_9-3"), open_tab("/?sum=9-1"))
  follow_hints(second, 2)
  second.visit("/?sum=9-3")
  second.click("Take 1 one")
  expect first.texts(css(".pick small")) == ["done", "not started", "started"]
  expect open_sum(first) == "9 − 1"
}

// The sides on which the strip says that there are more.
fn signs(tab: BrowserTab) -> Text {
  ["left", "right"].filter(side => tab.is_visible(css(".more.{side}"))).join(" ")
}

test "a long strip shows on which side more sums are hidden" {
  screen = each(Screen.all)
  tab = open_on(screen, "/?set={List.filled_by(12, index => "{3001 + index}-1457").join("_")}")
  expect signs(tab) == "right"
  tab.scroll_by(css(".strip ol"), 200.0, 0.0)
  expect signs(tab) == "left right"
  tab.click("3,012 − 1,457: not started")
  expect signs(tab) == "left"
  for box in tab.bounding_boxes(css(".strip, .mat, .paper")) {
    expect box.y >= 0.0 and box.y + box.height <= F64(screen.height)
  }

  expect not tab.overflows_horizontally(css("html"))
  tab.reload()
  expect signs(tab) == "left"
}

test "a short strip has a sign only while the window is too narrow for it" {
  tab = open_tab("/?set=58-23_53-27")
  for (width, sides) in [(1366, ""), (260, "right"), (1366, "")] {
    tab.resize(width, 650)
    expect signs(tab) == sides
  }
}

test "a look at another sum keeps the work, but turns the hints off and empties Undo" {
  tab = open_tab("/?set=58-23_53-27")
  tab.click("Take 1 one")
  tab.click("Hint")
  expect tab.is_visible("Show me") and tab.is_enabled("Undo")
  for label in ["53 − 27: not started", "58 − 23: started"] { tab.click(label) }
  expect tab.texts(css("#taken-ones")) == ["1 of 3 taken"]
  expect tab.texts(css(".coach button")) == ["Hint"] and tab.is_disabled("Undo")
}
