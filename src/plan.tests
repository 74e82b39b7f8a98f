fn label_of(record: Int, number: Int) -> Label { Label { record, number } }

test "records repeat in order, each numbered from 1, and a count of 0 gives no label" {
  expect print_order([2, 0, 1]) == [label_of(0, 1), label_of(0, 2), label_of(2, 1)]
  expect print_order([]).is_empty()
}

test "labels go around the gaps, and on to a new sheet" {
  expect place([label_of(0, 1), label_of(0, 2), label_of(1, 1)], [true, false, true], 3) == [
    :gone,
    :label(label_of(0, 1)),
    :gone,
    :label(label_of(0, 2)),
    :label(label_of(1, 1)),
    :spare,
  ]
}

test "a sheet with nothing left keeps its place in the stack" {
  expect place([label_of(0, 1)], [true, true, false, true], 2)
    == [:gone, :gone, :label(label_of(0, 1)), :gone]
}

test "sheets that aren't needed stay in the drawer" {
  expect place([label_of(0, 1)], [true, false, true, false], 2) == [:gone, :label(label_of(0, 1))]
  expect place([], [true, false], 2).is_empty()
}
