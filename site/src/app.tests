import test_tabs { BrowserTab, css, open_tab }
import ./page_steps { open_on }

with test_tabs

test "the longest sum fits a phone, and the hints don't push the mat about" {
  set_time_limit(120s)
  tab = open_tab("/?sum=9002-1457")
  tab.resize(375, 740)
  top = tab.bounding_box(css(".mat")).y
  tab.click("Hint")
  for _ in 0..23 {
    expect tab.bounding_box(css(".mat")).y == top
    tab.click("Show me")
  }

  expect not tab.overflows_horizontally(css("html"))
  expect tab.texts(css(".tops .figure")) == ["9", "8", "0", "10", "9", "0", "10", "9", "2", "12"]
  expect tab.texts(css(".tops .tag")) == ["A", "A", "B", "B", "C", "C"]
  expect tab.texts(css(".lead")) == ["9,002 − 1,457 = 7,545, and every mark has a partner!"]
}

test "a child can press anything" {
  set_time_limit(120s)
  tab = open_tab(each("/?sum=403-168", "/?set=7-7_53-27_403-168"))
  tab.run_random_steps(150)
}

// The largest set, whose first sum has the fullest trays and the longest hints.
fn full_set() -> Text {
  "/?set={List.filled_by(12, index => "{9002 + index}-8999").join("_")}"
}

// This is measured from the top of the page, so it's the same however far a step has scrolled.
fn bottom_of(tab: BrowserTab, selector: Str) -> F64 {
  box = tab.bounding_box(css(selector))
  box.y + box.height - tab.bounding_box(css("html")).y
}

test "the strip, the mat and the paper fit a 390 by 664 phone from start to finish" {
  set_time_limit(120s)
  tab = open_on(:phone, full_set())
  for _ in 0..9 { tab.click("Take 1 thousand") }
  tab.click("9 tens to take away: add a little 1")
  expect bottom_of(tab, ".paper") <= 664.0
  tab.click("Hint")
  while not tab.is_visible("Next sum") {
    tab.click("Show me")
    expect bottom_of(tab, ".paper") <= 664.0
  }

  expect not tab.overflows_horizontally(css("html"))
  tab.visit("{full_set()}&sum=9013-8999")
  (open, row) = (tab.bounding_box(css("[aria-current]")), tab.bounding_box(css(".strip ol")))
  expect row.x < open.x + open.width / 2.0 < row.x + row.width
}

test "a shorter sum fits that phone too, as does the offer of the note" {
  set_time_limit(120s)
  tab = open_on(:phone, "/?set=999-899")
  tab.click("Hint")
  for _ in 0..6 {
    tab.click("Show me")
    expect bottom_of(tab, ".paper") <= 664.0
  }

  expect tab.texts(css(".coach button")) == ["Note for the teacher"]
}

test "the first explanation shows on a 1366 by 650 laptop" {
  set_time_limit(120s)
  tab = open_on(:laptop, full_set())
  for (before, after) in [("0", "10"), ("10", "9"), ("9", "8")] {
    tab.click("Cross out {before} hundreds")
    tab.type("New number of hundreds", after)
    tab.press("enter")
    expect bottom_of(tab, ".strays li:first-child") <= 650.0
  }

  tab.click("9 tens to take away: add a little 1")
  expect bottom_of(tab, ".strays li:first-child") <= 650.0 and bottom_of(tab, ".mat") <= 650.0
}
