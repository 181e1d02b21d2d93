import test_tabs { css, open_tab }
import ./page_steps { follow_hints, saved_trouble }

with test_tabs

test "after a reload, the hint starts from the mat as it was left" {
  tab = open_tab("/?sum=403-168")
  tab.click("Break 1 hundred")
  tab.click("Cross out 4 hundreds")
  tab.click("Take 1 one")
  tab.click("Undo")
  tab.reload()
  expect tab.texts(css(".tally b")) == ["0 thousands", "3 hundreds", "10 tens", "3 ones"]
  tab.click("Hint")
  expect tab.texts(css(".lead")) == ["Write 3 above the hundreds."]
  tab.click("Start over")
  tab.reload()
  expect tab.texts(css(".tally b")) == ["0 thousands", "4 hundreds", "0 tens", "3 ones"]
}

test "two tabs on different sums don't lose each other's work" {
  (first, second) = (open_tab("/?sum=52-27"), open_tab("/?sum=403-168"))
  for _ in 0..2 {
    first.click("Take 1 ten")
    second.click("Take 1 one")
  }

  first.visit("/?sum=403-168")
  second.visit("/?sum=52-27")
  expect first.texts(css(".balance")) == ["401 on the mat + 2 taken away = 403"]
  expect second.texts(css(".balance")) == ["32 on the mat + 20 taken away = 52"]
}

test "a link that's opened twice doesn't lose the work done in the other tab" {
  (first, second) = (open_tab("/?sum=403-168"), open_tab("/?sum=403-168"))
  second.click("Take 1 hundred")
  second.type("Answer: ones", "5")
  first.click("Take 1 one")
  second.reload()
  expect second.texts(css(".balance")) == ["302 on the mat + 101 taken away = 403"]
  expect second.value("Answer: ones") == "5"
}

type Deed = take_one | write | undo | start_over | reload
data Progress { taken: Int = 0, digit: Text = "" }

// This is one long random session, since each has to open two tabs in Chromium.
test "two tabs on one sum act as one mat and one paper" {
  set_time_limit(120s)
  tabs = [open_tab("/?sum=9999-1"), open_tab("/?sum=9999-1")]

  // Undo takes back only what its own tab has done since the other last changed anything.
  var progress = Progress {}, undoable = [List<Progress>(), List<Progress>()]
  for turn in 0..100 {
    (at, deed) = (Random.below(2), Deed.all[Random.below(Deed.all.size)])
    before = copy progress
    match deed {
      :take_one => {
        tabs[at].click("Take 1 one")
        progress.taken += 1
      }
      :write => if progress.digit.is_empty() {
        tabs[at].type("Answer: ones", "{turn}")

        // The right digit is entered at once, so a key after it goes nowhere.
        progress.digit = if turn / 10 == 8 { "8" } else { "{turn}" }
      }
      :undo => {
        tabs[at].press_in("Hint", "ctrl+z")
        if undoable[at].pop() is some(earlier) { progress = copy earlier }
      }
      :start_over => if progress != Progress {} {
        tabs[at].click("Start over")
        progress = Progress {}
      }
      :reload => {
        tabs[at].reload()
        undoable[at].clear()
      }
    }

    if progress != before {
      if deed != :undo { undoable[at].push(before) }
      undoable[1 - at].clear()
    }

    for tab in tabs {
      expect tab.texts(css(".balance b"))[1] == "{progress.taken}"
      expect tab.value("Answer: ones") == progress.digit
    }
  }
}

test "a tab keeps its work and its Undo when another sum is saved, or the shelf is emptied" {
  (first, second) = (open_tab("/?sum=52-27"), open_tab("/?sum=403-168"))
  first.click("Take 1 ten")
  second.click("Take 1 one")
  first.store(:local, "place-blocks", `{"sheets":[]}`)
  expect first.texts(css(".balance")) == ["42 on the mat + 10 taken away = 52"]
  expect not first.is_disabled("Undo")
}

test "work that couldn't be saved isn't replaced by an older copy" {
  (first, second) = (open_tab("/?sum=52-27"), open_tab("/?sum=403-168"))
  first.click("Take 1 ten")
  first.set_storage_full(true)
  first.click("Take 1 ten")
  expect first.has_text(css("body"), "couldn't be saved")
  first.set_storage_full(false)
  for _ in 0..2 { second.click("Take 1 one") }
  expect first.texts(css(".balance")) == ["32 on the mat + 20 taken away = 52"]
}

test "the page works when its storage is damaged or full" {
  tab = open_tab("/?sum=52-27")
  tab.store(:local, "place-blocks", "[oops")
  tab.reload()
  tab.set_storage_full(true)
  tab.click("Take 1 ten")
  expect tab.texts(css(".balance")) == ["42 on the mat + 10 taken away = 52"]
}

test "a finished example is ticked in the list of sums" {
  tab = open_tab("/?sum=568-243")
  follow_hints(tab, 6)
  tab.click("New sum")
  expect tab.texts(css(".lesson.done b")) == ["568 − 243"]
}

test "work that was saved before there were slips opens with none" {
  tab = open_tab("/?sum=53-27")
  columns = `[{"answer":4},{"is_paid_back":true},{},{}]`
  sheet = `{"problem":{"start":53,"away":27},"moves":[{"split":"tens"}],"paper":{"columns":`
  tab.store(:local, "place-blocks", `{"sheets":[` + sheet + columns + `}}]}`)
  tab.reload()
  expect tab.value("Answer: ones") == "4"
  tab.focus("Answer: ones")
  tab.click("Take 1 one")
  expect tab.texts(css("#column-ones .tally b")) == ["12 ones"]
  expect saved_trouble(tab, "53-27") == Trouble {}
}
