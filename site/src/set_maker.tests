import test_tabs { css, open_tab }

with test_tabs

test "a teacher is told which line is wrong, and then copies one link" {
  tab = open_tab("/?sum=403-168")
  tab.click("New sum")
  tab.click("Make a set")
  for (typed, refusal) in [
    ("", "Type at least one sum, such as 403 - 168."),
    (
      "58-23\n\n20-30",
      "Line 3: You can't take away more than you start with. Put the larger number first.",
    ),
    ("58-23\n58 - 23", "Line 2: That's a repeat of an earlier sum."),
  ] {
    tab.type("Sums, one to a line", typed)
    tab.click("Copy link")
    expect tab.texts(css("form .danger")) == [refusal] and tab.copied() is none
  }

  tab.type("Sums, one to a line", "58 - 23\n\n53−27\n3,002 – 1,457")
  tab.click("Copy link")
  link = tab.copied() else ""
  expect link.starts_with("http") and link.ends_with("/?set=58-23_53-27_3002-1457")
  expect tab.texts(css(".made")) == [link] and tab.count(css("form .danger")) == 0

  // A link is never shown beside sums that it doesn't have.
  tab.type("Sums, one to a line", "58 - 23")
  expect tab.count(css(".made")) == 0
}
