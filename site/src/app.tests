import test_tabs { css, open_tab }

with test_tabs

test "the longest sum fits a phone, and the hints don't push the mat about" {
  set_time_limit(120s)
  tab = open_tab("/?sum=9002-1457")
  tab.resize(375, 740)
  top = tab.bounding_box(css(".mat")).y
  tab.click("Hint")
  for _ in 0..23 {
    expect tab.bounding_box(css(".mat")).y == top
    tab.click("Show me")
  }

  expect not tab.overflows_horizontally(css("html"))
  expect tab.texts(css(".tops .figure")) == ["9", "8", "0", "10", "9", "0", "10", "9", "2", "12"]
  expect tab.texts(css(".tops .tag")) == ["A", "A", "B", "B", "C", "C"]
  expect tab.texts(css(".lead")) == ["9,002 − 1,457 = 7,545, and every mark has a partner!"]
}

test "a child can press anything" {
  set_time_limit(120s)
  tab = open_tab("/?sum=403-168")
  tab.run_random_steps(150)
}
