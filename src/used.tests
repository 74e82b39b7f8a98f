test "positions and ranges may come in any order, and overlap" {
  expect parse("5, 1-2,2 - 3", 6) == [true, true, true, false, true, false]
  expect parse("none", 2) == [false, false]
}

test "a slip is refused, and not guessed at" {
  expect parse(
    each("", "1,,2", "1,", "x", "-1", "1-", "1-2-3", "1 2", "1.5", "99999999999999999999"),
    6,
  ) fails :not_a_position(_)
  expect parse("3-2", 6) fails :backwards("3-2")
  expect parse(each("0", "7", "0-1", "5-7"), 6) fails :off_the_sheet(_, 6)
}

test "neighboring positions are written as ranges" {
  expect format([true, true, true, false, true, false]) == "1-3,5"
  expect format([false]) == "none"
}

test "what's written reads back the same" (gone: List<Bool>) {
  expect parse(format(gone), gone.size) == gone
}

test "each sheet's positions follow those of the sheet before it" {
  expect parse_stack(["2", "none", "1"], 2) == [false, true, false, false, true, false]
  expect parse_stack(["1", "3"], 2) fails :off_the_sheet("3", 2)
}
