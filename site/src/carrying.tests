import test_tabs { css, open_blank_tab, open_tab, wait }

with test_tabs

test "a block is dragged right to break, left to join, and down to be taken away" {
  tab = open_tab("/?sum=403-168")
  tab.drag(css("#pile-hundreds"), css("#pile-tens"))
  tab.drag(css("#pile-tens"), css("#pile-ones"))
  expect tab.texts(css(".tally b")) == ["0 thousands", "3 hundreds", "9 tens", "13 ones"]
  tab.drag(css("#pile-ones"), css("#pile-tens"))

  // An empty tray is a disabled button, which a test can't aim at. It's just above the balance.
  tab.point_at(css("#pile-hundreds"), 30, 30)
  tab.pointer_down()
  tab.point_at(css(".balance"), 30, -30)
  tab.pointer_up()
  expect tab.texts(css(".tally b")) == ["0 thousands", "2 hundreds", "10 tens", "3 ones"]
}

test "a hundred can't jump over the tens" {
  tab = open_tab("/?sum=403-168")
  tab.drag(css("#pile-hundreds"), css("#pile-ones"))
  expect tab.is_visible("Blocks trade one column at a time.") and tab.is_disabled("Undo")
}

test "a drag that's given up changes nothing, and the next tap still works" {
  tab = open_tab("/?sum=403-168")
  tab.point_at(css("#pile-hundreds"), 30, 30)
  tab.pointer_down()
  tab.point_at(css("#pile-tens"), 30, 30)
  expect tab.texts(css(".carried")) == ["Break into 10 tens"]
  match each("escape", "back", "off the mat") {
    "escape" => tab.press("escape")
    "back" => tab.point_at(css("#pile-hundreds"), 30, 30)
    else => tab.point_at(css("h1"), 5, 5)
  }

  tab.pointer_up()
  expect tab.count(css(".carried")) == 0 and tab.is_disabled("Undo")
  tab.click(css("#pile-hundreds"))
  expect tab.count(css("#pile-hundreds .block")) == 3
}

test "a finger rests on a block to lift it" {
  tab = open_blank_tab()
  tab.add_touch_screen()
  tab.visit("/?sum=403-168")
  tab.finger_down(css("#pile-hundreds"), 30, 30)
  wait(1s)
  tab.finger_move(css("#pile-tens"), 30, 30)
  tab.finger_up()
  tab.tap(css("#pile-ones"))
  expect tab.texts(css(".tally b")) == ["0 thousands", "3 hundreds", "10 tens", "2 ones"]
}

test "the Undo key does nothing while a block is held" {
  tab = open_tab("/?sum=403-168")
  tab.click("Take 1 one")
  tab.point_at(css("#pile-hundreds"), 30, 30)
  tab.pointer_down()
  tab.point_at(css("#pile-tens"), 30, 30)
  tab.press("ctrl+z")
  expect tab.texts(css(".tally b")) == ["0 thousands", "4 hundreds", "0 tens", "2 ones"]
  expect tab.texts(css(".carried")) == ["Break into 10 tens"]
  tab.pointer_up()
  expect tab.texts(css(".tally b")) == ["0 thousands", "3 hundreds", "10 tens", "2 ones"]
  tab.press("ctrl+z")
  expect tab.texts(css(".tally b")) == ["0 thousands", "4 hundreds", "0 tens", "2 ones"]
}
