import test_tabs { BrowserTab, css, open_tab }
import ./page_steps { follow_hints, read_note }

with test_tabs

const the_set = "/?set=58-23_53-27_403-168"

const halfway_note: List<Text> = [
  "Subtraction practice: 1 of 3 done",
  "58 − 23: done. Show me: 4.",
  "53 − 27: started. Slips: upside down, pay back.",
  "403 − 168: not started.",
]

fn get_halfway() -> BrowserTab {
  tab = open_tab(the_set)
  follow_hints(tab, 4)
  tab.click("Next sum")
  tab.click("2 tens to take away: add a little 1")
  tab.click("Undo")
  tab.type("Answer: ones", "4")
  tab.press("enter")
  tab.click("Erase Ones: wrote 4 in the answer")
  tab.click("Break 1 ten")
  tab.reload()
  tab
}

test "the note has slips that were undone or erased, after a reload" {
  tab = get_halfway()
  expect tab.texts(css(".paper h2")) == ["53 − 27"]
  expect read_note(tab) == halfway_note
}

test "a paper that's written before its blocks has no slips, and Start over can be undone" {
  tab = get_halfway()
  tab.click("403 − 168: not started")
  for (digit, place, number) in [(4, "hundreds", "3"), (0, "tens", "9"), (3, "ones", "1")] {
    tab.click("Cross out {digit} {place}")
    tab.type("New number of {place}", number)
  }

  tab.type("New number of ones", "13")
  for (place, digit) in [("hundreds", "2"), ("tens", "3"), ("ones", "5")] {
    tab.type("Answer: {place}", digit)
  }

  for block in ["hundred", "ten"] { tab.click("Break 1 {block}") }
  for (block, times) in [("hundred", 1), ("ten", 6), ("one", 8)] {
    for _ in 0..times { tab.click("Take 1 {block}") }
  }

  expect read_note(tab)[3] == "403 − 168: done."
  expect tab.texts(css(".summary")) == ["2 of 3 done"]
  tab.click("Next sum")
  expect tab.texts(css(".paper h2")) == ["53 − 27"]
  tab.click("58 − 23: done")
  tab.click("Start over")
  expect read_note(tab)[..2] == ["Subtraction practice: 1 of 3 done", "58 − 23: not started."]
  tab.click("Undo")
  expect read_note(tab)[1] == "58 − 23: done. Show me: 4."
}

test "trouble with a sum outside the set is in the set's note" {
  tab = open_tab("/?sum=53-27")
  follow_hints(tab, 1)
  tab.click("Cross out 3 ones")
  tab.type("New number of ones", "10")
  if each(true, false) { tab.press("enter") } else { tab.focus("Hide hints") }
  tab.type("New number of ones", "13")
  tab.type("Answer: ones", "7")
  tab.focus("Hide hints")
  tab.visit(the_set)
  expect tab.texts(css(".paper h2")) == ["58 − 23"]
  expect read_note(tab)[2] == "53 − 27: started. Show me: 1. Slips: top number, answer digit."
}

test "the set's work outlasts 30 other sums" {
  set_time_limit(120s)
  tab = get_halfway()
  for start in 101..=130 {
    tab.visit("/?sum={start}-1")
    tab.click("Break 1 hundred")
  }

  tab.visit(the_set)
  expect tab.texts(css(".paper h2")) == ["53 − 27"]
  expect tab.texts(css("#column-ones .tally b")) == ["13 ones"]
  expect read_note(tab) == halfway_note
  for (start, tens) in [(101, "0 tens"), (102, "0 tens"), (103, "10 tens")] {
    tab.visit("/?sum={start}-1")
    expect tab.texts(css("#column-tens .tally b")) == [tens]
  }
}

test "a new sum doesn't drop a finished one of its set, though another set was opened since" {
  set_time_limit(120s)
  tab = open_tab("/?set=58-23_53-27")
  follow_hints(tab, 4)
  for start in 101..=129 {
    tab.visit("/?sum={start}-1")
    tab.click("Break 1 hundred")
  }

  tab.visit("/?set=58-23_53-27")
  other = open_tab("/?set=7-7")
  if each(true, false) { other.close() }
  tab.click("Break 1 ten")
  expect tab.texts(css(".summary")) == ["1 of 2 done"]
  expect read_note(tab)[1] == "58 − 23: done. Show me: 4."
  for (start, tens) in [(101, "0 tens"), (102, "10 tens")] {
    tab.visit("/?sum={start}-1")
    expect tab.texts(css("#column-tens .tally b")) == [tens]
  }
}

test "taking too many is no slip, though the coach says so" {
  tab = open_tab(the_set)
  for _ in 0..5 { tab.click("Take 1 one") }
  expect tab.texts(css(".lead")) == ["Too many ones were taken."]
  expect read_note(tab)[1] == "58 − 23: started."
}

test "two tabs agree on the trouble, even when the work is the same" {
  (first, second) = (open_tab(the_set), open_tab(the_set))
  for tab in [first, second] {
    follow_hints(tab, 1)
    tab.click("Undo")
  }

  first.click("Cross out 5 tens")
  first.click("Undo")
  for tab in [first, second] {
    expect read_note(tab)[1] == "58 − 23: started. Show me: 2. Slips: top number."
  }

  second.click("Start over")
  expect read_note(first)[1] == "58 − 23: not started."
}

test "the coach offers the note when the whole set is done" {
  tab = open_tab("/?set=7-7")
  follow_hints(tab, 2)
  expect tab.texts(css(".coach button")) == ["Note for the teacher"]
  tab.click(css(".coach button"))
  expect tab.texts(css(".note")) == ["Subtraction practice: 1 of 1 done 7 − 7: done. Show me: 2."]
}
