import test_tabs { css, open_tab }
import ./lessons { Lesson }
import ./places { left_to_right }

with test_tabs

test "a parent works the whole sum by hand" {
  tab = open_tab("/?sum=342-127")
  tab.click("Break 1 ten")
  expect tab.texts(css(".say q"))
    == ["1 ten is the same as 10 ones. We only swapped, so the mat is still worth 342."]
  for (button, times) in [("Take 1 one", 7), ("Take 1 ten", 2), ("Take 1 hundred", 1)] {
    for _ in 0..times { tab.click(button) }
  }

  for (place, digit) in [("ones", "5"), ("tens", "1"), ("hundreds", "2")] {
    tab.type("Answer: {place}", digit)
  }

  expect tab.has_text(css(".lead"), "Show your trading on paper")
  tab.click("Cross out 4 tens")
  tab.type("New number of tens", "3")
  tab.click("Cross out 2 ones")
  tab.type("New number of ones", "11")
  expect tab.texts(css(".lead")) == ["1 mark has no partner yet. See why under the paper."]
  tab.type("New number of ones", "12")
  expect tab.texts(css(".lead")) == ["342 − 127 = 215, and every mark has a partner!"]
}

test "a hint starts from the mat as it was left, and points at the control to use" {
  tab = open_tab("/?sum=342-127")
  tab.click("Take 1 one")
  tab.click("Hint")
  expect tab.texts(css(".say q"))
    == ["We still need to take 6 ones, but we have 1. Where can we get more?"]
  for (lead, control) in [
    ("Break 1 ten into 10 ones.", "Break 1 ten"),
    ("Cross out the 4 in the tens.", "Cross out 4 tens"),
    ("Write 3 above the tens.", "New number of tens"),
    ("Cross out the 2 in the ones.", "Cross out 2 ones"),
    ("Write 12 above the ones.", "New number of ones"),
    ("Take away 6 ones.", "Take 1 one"),
    ("Write 5 under the line, in the ones.", "Answer: ones"),
  ] {
    expect tab.texts(css(".lead")) == [lead]
    expect tab.attribute(css(".hinted"), "aria-label") == control
    tab.click("Show me")
  }

  tab.click("Hide hints")
  expect tab.count(css(".hinted")) == 0
}

test "each hint lights one control, and using it does what the hint says" {
  set_time_limit(120s)
  problem = each(Lesson.all).example()
  tab = open_tab("/?sum={problem.slug()}")

  // This parent does all the trading first, and shows one trade with each number.
  for place in left_to_right {
    if problem.start % place.worth < problem.away % place.worth { tab.click("Break 1 {place.one}") }
  }

  tab.click("Hint")
  var written = Set<Text>()
  for _ in 0..60 {
    lead = tab.texts(css(".lead"))[0]
    if lead.contains("every mark has a partner") { break }
    expect tab.count(css(".hinted")) == 1
    before = tab.screen()
    match lead.split(' ').list() {
      ["Write", number, "above", _, name] => {
        place =
          left_to_right.first_where(place => name == "{place.name}.") else panic("it's a place")
        halfway = problem.top_digit(place) + 10
        is_halfway = written.add(name) and number == "{halfway - 1}"
        tab.type(css(".hinted"), if is_halfway { "{halfway}" } else { "{number}" })
      }
      ["Write", digit, ..] => tab.type(css(".hinted"), digit)
      else => tab.click(css(".hinted"))
    }

    expect tab.screen() != before
  }

  expect tab.has_text(css(".lead"), "every mark has a partner")
}

test "the hint points at the tray when too much was taken, and moves on once it's put back" {
  tab = open_tab("/?sum=58-13")
  tab.click("Hint")
  for _ in 0..2 { tab.click("Take 1 ten") }
  expect tab.attribute(css(".hinted"), "aria-label") == "Put back 1 ten"
  tab.click(css(".hinted"))
  expect tab.texts(css(".lead")) == ["Take away 3 ones."]
}

test "a mark made before its move is kept, and the hint is to make that move" {
  tab = open_tab("/?sum=3002-1457")
  tab.click("Cross out 3 thousands")
  tab.type("New number of thousands", "2")
  tab.press("enter")
  early = "Our pencil got ahead of our hands! We still have 3 thousands. "
    + "Let's make the trade with the blocks too."
  expect tab.texts(css(".strays q")) == [early]
  expect tab.texts(css(".strays li.early b")) == ["Thousands: crossed out 3, wrote 2"]
  expect tab.count(css(".strays button")) == 0 and tab.count(css(".paper .tag.early")) == 1
  tab.click("Hint")
  expect tab.texts(css(".lead")) == ["Break 1 thousand into 10 hundreds."]
  tab.click("Show me")
  expect tab.count(css(".strays li")) == 0
  expect tab.texts(css(".partners .written")) == ["Thousands: crossed out 3, wrote 2"]
}

test "the words about a move outlast a tap in a field, but not a digit or Undo" {
  tab = open_tab("/?sum=53-27")
  tab.click("Break 1 ten")
  tab.click("Answer: ones")
  expect tab.texts(css(".say q"))
    == ["1 ten is the same as 10 ones. We only swapped, so the mat is still worth 53."]
  for key in ["7", "ctrl+z"] {
    tab.press(key)
    expect tab.texts(css(".say q")) == ["Does the paper tell the same story as the blocks?"]
  }
}
