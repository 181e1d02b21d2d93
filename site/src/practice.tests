fn numbered(count: Int, separator: Str) -> Text {
  List.filled_by(count, index => "50-{index + 1}").join(separator)
}

test "sums are read as a teacher types or pastes them" {
  expect PracticeSet.read("58 - 23\n\n53−27\n3,002 – 1,457").slug() == "58-23_53-27_3002-1457"
  expect PracticeSet.read("\t9\u{a0}–\u{a0}4\r\n\u{a0}\r\n7-7\r\n").slug() == "9-4_7-7"
  expect PracticeSet.read(numbered(12, "\n\n")).slug() == numbered(12, "_")
}

test "a bad, repeated or thirteenth sum is refused at its line" {
  expect PracticeSet.read("58-23\n\n20-30") fails SetRefusal.bad_line(
    3,
    :impossible(:too_few_blocks),
  )
  expect PracticeSet.read("58-23\n58 - 23") fails SetRefusal.bad_line(2, :repeat)
  expect PracticeSet.read(numbered(13, "\n\n")) fails SetRefusal.bad_line(25, :one_too_many)
  for line in ["58", "58 + 23", "58-23-1", "-5", "58 - 23 = 35"] {
    expect PracticeSet.read(line) fails SetRefusal.bad_line(1, :not_a_sum)
  }

  expect PracticeSet.read(" \n\n") fails SetRefusal.no_sums
}

test "a link with any fault opens no set" {
  for slug in ["", "58-23_20-30", "58-23_58-23", "58-23_058-23", "58-23_", "58-23_53"] {
    expect PracticeSet.from_slug(slug) is none
  }

  expect PracticeSet.from_slug(numbered(13, "_")) is none
}

test "a link gives back the sums that were typed, in order" (drawn: [Problem; 12], extra: u8) {
  sums = Set.of(drawn[..1 + extra % 12]).keys()
  typed = sums.map(sum => sum.title()).join("\n")
  expect PracticeSet.from_slug(PracticeSet.read(typed).slug())?.sums == sums
}
