import test_tabs { css, open_tab }

with test_tabs

test "Undo takes back a move, and a whole typed number" {
  tab = open_tab("/?sum=342-127")
  tab.click(css("#pile-thousands"))
  expect tab.is_disabled("Undo")
  tab.click("Break 1 ten")
  tab.click("Cross out 2 ones")
  tab.type("New number of ones", "1")
  tab.type("New number of ones", "12")
  tab.click("Undo")
  expect tab.value("New number of ones") == ""
  tab.press("ctrl+z")
  expect tab.count(css(".crossed")) == 0 and tab.count(css("#pile-ones .block")) == 12
  tab.click("Undo")
  expect tab.count(css("#pile-ones .block")) == 2 and tab.is_disabled("Undo")
}

test "Undo brings back a number that was overwritten on a later visit to its field" {
  tab = open_tab("/?sum=342-127")
  tab.type("Answer: ones", "5")
  tab.focus("Answer: tens")
  tab.type("Answer: ones", "1")
  tab.click("Undo")
  expect tab.value("Answer: ones") == "5"
}

test "Undo retraces what each visit to a field, and each Show me, left on the paper" {
  set_time_limit(120s)
  tab = open_tab("/?sum=58-23")
  for _ in 0..3 { tab.click("Take 1 one") }
  tab.click("Hint")
  fields = ["Answer: ones", "Answer: tens"]
  var earlier = List<List<Text>>()
  for turn in 10..50 {
    before = fields.map(field => tab.value(field))
    if fields.get(Random.below(3)) is some(field) {
      tab.focus("Hide hints")
      for keystrokes in ["{turn}", "{turn}0"] { tab.type(field, keystrokes) }
    } else if not tab.has_text(css(".lead"), "Take away") {
      tab.click("Show me")
    }

    if fields.map(field => tab.value(field)) != before { earlier.push(before) }
  }

  for before in earlier.reversed() {
    tab.click("Undo")
    expect fields.map(field => tab.value(field)) == before
  }
}

test "starting over clears the mat and the paper, and can be undone" {
  tab = open_tab("/?sum=342-127")
  tab.click("Take 1 hundred")
  tab.type("Answer: hundreds", "2")
  tab.click("Start over")
  expect tab.value("Answer: hundreds") == "" and tab.count(css("#pile-hundreds .block")) == 3
  tab.click("Undo")
  expect tab.value("Answer: hundreds") == "2" and tab.count(css("#pile-hundreds .block")) == 2
}

test "the guide shows what each block trades for" {
  tab = open_tab("/")
  tab.click("How it works")
  expect tab.texts(css("figcaption"))
    == ["1 thousand = 10 hundreds", "1 hundred = 10 tens", "1 ten = 10 ones", "1 one"]
  tab.click("Close")
  expect tab.count(css("dialog")) == 0
}
