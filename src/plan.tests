test "records repeat in order, and a count of 0 gives no label" {
  expect print_order([2, 0, 1]) == [0, 0, 2]
  expect print_order([]).is_empty()
}

test "labels go around the gaps, and on to a new sheet" {
  expect place([0, 0, 1], [true, false, true], 3)
    == [:gone, :label(0), :gone, :label(0), :label(1), :spare]
}

test "a sheet with nothing left keeps its place in the stack" {
  expect place([0], [true, true, false, true], 2) == [:gone, :gone, :label(0), :gone]
}

test "sheets that aren't needed stay in the drawer" {
  expect place([0], [true, false, true, false], 2) == [:gone, :label(0)]
  expect place([], [true, false], 2).is_empty()
}
