import test_tabs { css, open_tab }

with test_tabs

test "the guide shows what each block trades for" {
  tab = open_tab("/")
  tab.click("How it works")
  expect tab.texts(css("figcaption"))
    == ["1 thousand = 10 hundreds", "1 hundred = 10 tens", "1 ten = 10 ones", "1 one"]
  tab.click("Close")
  expect tab.count(css("dialog")) == 0
}
