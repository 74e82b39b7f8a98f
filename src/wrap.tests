// Widths are in spaces here, to keep the sums easy.
fn words_as_wide_as(widths: [Size]) -> List<MeasuredWord> {
  widths.map(width => MeasuredWord { width: width * space_width, starts_line: false })
}

fn rooms_of(widths: [Int]) -> List<Int> { widths.map(width => width * space_width) }

test "the top lines are filled first" {
  expect wrap(words_as_wide_as([2, 2, 2]), rooms_of([5, 5])) == [0, 2, 3]
}

test "a line may be exactly full, and no fuller" {
  expect wrap(words_as_wide_as([2, 2]), [5 * space_width]) == [0, 2]
  expect wrap(words_as_wide_as([2, 2]), [5 * space_width - 1]) is none
}

test "a short word is held back so that a long one gets the widest line" {
  expect wrap(words_as_wide_as([1, 1, 9, 4, 3]), rooms_of([3, 7, 9, 7, 3])) == [0, 1, 2, 3, 4, 5]
}

test "the layout's own line breaks are kept" {
  words = [
    MeasuredWord { width: 1, starts_line: true },
    MeasuredWord { width: 1, starts_line: true },
  ]
  expect wrap(words, rooms_of([9])) is none
  expect wrap(words, rooms_of([9, 9])) == [0, 1, 2]
}

test "no line is left empty" { expect wrap(words_as_wide_as([1]), rooms_of([9, 9])) is none }

test "the fewest lines are as many as it takes to wrap the words" (
  picks: List<(u8, Bool)>,
  room: u8,
) {
  words = picks.map(((width, starts_line)) => MeasuredWord { width: Int(width) * 10, starts_line })
  widest = Int(room) * 20
  counts = List.filled_by(words.size + 1, count => count)
  found = counts.find_where(count => wrap(words, List.filled(count, widest)) is not none)
  expect fewest_lines(words, widest) == (found else (words.size + 1))
}
