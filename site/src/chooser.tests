import test_tabs { css, open_tab, role }
import ./page_steps { follow_hints }

with test_tabs

test "a chosen sum is set out, and Back returns to the one before" {
  tab = open_tab("/")
  tab.click("Break 1 ten")
  tab.click("New sum")
  tab.click(css(".lesson b", text: "3,002 − 1,457"))
  expect tab.texts(css(".tally b")) == ["3 thousands", "0 hundreds", "0 tens", "2 ones"]
  expect tab.texts(css(".bottom .figure")) == ["1", "4", "5", "7"]
  expect tab.is_disabled("Undo")
  tab.back()
  expect tab.texts(css(".paper h2")) == ["2,342 − 1,127"]
}

test "a parent's own numbers are checked, and then set out" {
  tab = open_tab("/")
  tab.click("New sum")
  tab.type("Start with", "45")
  tab.click("Set it out")
  expect tab.is_visible(Refusal.not_a_number.message)
  tab.type("Take away", "67")
  expect not tab.is_visible(Refusal.not_a_number.message)
  tab.click("Set it out")
  expect tab.is_visible(Refusal.too_few_blocks.message)
  tab.type("Start with", "1,045")
  tab.click("Set it out")
  expect tab.texts(css(".tops .figure")) == ["1", "0", "4", "5"]
  expect tab.texts(css(".bottom")) == ["", "", "6", "7"]
}

test "a teacher copies a link to the sum" {
  tab = open_tab("/?from=newsletter&sum=403-168")
  tab.click("New sum")
  tab.click("Copy link")
  link = tab.copied() else ""
  expect link.starts_with("http") and link.ends_with("/?sum=403-168")
}

test "a damaged link says so" {
  tab = open_tab("/?sum=12-99")
  expect tab.has_text(css(".alert"), "That link doesn't have a sum")
  tab.visit("/?sum=99-12")
  expect tab.count(css(".alert")) == 0
}

test "a finished sum leads to another like it, or to the next kind" {
  (button, lesson) =
    each(("Another like it", Lesson.no_trade), ("Try a harder one", Lesson.one_trade))
  tab = open_tab("/?sum=7-7")
  follow_hints(tab, 2)
  tab.click(button)
  problem =
    Problem.from_slug(tab.address().cut('=').1 else "") else panic("there's no sum in the address")
  expect lessons.lesson_of(problem) == lesson
  expect tab.texts(css(".paper h2")) == [problem.title()]
  expect tab.value("Answer: ones") == "" and tab.is_visible("Hint")
}
