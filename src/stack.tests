import ./samples { box, disc, inch }

fn group_of(percent: Percent, widths: [Size]) -> Group {
  Group { percent, words: widths.map(width => MeasuredWord { width, starts_line: false }) }
}

// The label's size, and how many words each line has.
fn fitted(groups: [Group], frame: Frame, sizes: Sizes) -> (Points, List<Int>)? {
  largest_fit(groups, frame, sizes).map(found => (found.size, line_lengths(found.way)))
}

test "a word that exactly fills the width keeps its size, and a wider one shrinks" {
  frame = box(inch, inch)
  expect fitted([group_of(100, [2000])], frame, [72, 71]) == (72, [1])
  expect fitted([group_of(100, [2001])], frame, [72, 71]) == (71, [1])
  expect fitted([group_of(100, [2001])], frame, [72]) is none
}

test "text wraps before it shrinks, if there's the height for it" {
  groups = [group_of(100, [1500, 1500])]
  two_lines = inch * 12 / 10
  expect fitted(groups, box(inch, two_lines), [72, 36]) == (72, [1, 1])
  expect fitted(groups, box(inch, two_lines - 1), [72, 36]) == (36, [2])
}

test "a share of the size is rounded down to a tenth of a point, but not below the smallest" {
  scale = Scale { label: 18, smallest: 8 }
  expect [100, 99, 55, 45, 44, 10].map(percent => scale.size_of(percent))
    == [18, 17.8, 9.9, 8.1, 8, 8]
}

test "each line takes a band for its own size" {
  groups = [group_of(100, [500]), group_of(50, [3000, 3000])]
  bands = inch * 12 / 10
  expect fitted(groups, box(inch, bands), [72, 10]) == (72, [1, 1, 1])
  expect fitted(groups, box(inch, bands - 1), [72, 10]) == (10, [1, 2])
}

test "small print takes an extra line if that lifts a wide one to the middle of a circle" {
  // The middle line fits only within 0.1 inches of the center, where the circle is widest.
  frame = disc(3 * inch)
  groups = [group_of(100, [500]), group_of(100, [5830]), group_of(50, [500, 500, 500])]
  expect fitted(groups, frame, [72, 10]) == (72, [1, 1, 2, 1])
}

// The model below tries every way of breaking the groups, and shares only the lines' rooms.

table Share | percent: Percent {
  whole     | 100
  most      | 75
  half      | 50
  quarter   | 25
}

type Width = Int where 1 <= it <= 12

// Each word may start a new group, and has a width in half sizes.
type Sample = List<(Share?, Width)> where 1 <= it.size <= 8
type Radius = Int where 8 <= it <= 30

fn groups_in(sample: Sample) -> List<Group> {
  var groups = List<Group>()
  for (share, width) in sample {
    if share is not none or groups.is_empty() { groups.push(group_of(share?.percent else 100, [])) }
    groups[groups.size - 1].words.push(MeasuredWord { width: width * 500, starts_line: false })
  }

  groups
}

// Bit n of `breaks` starts a line with word n. Returns each line's count of words, if they fit.
fn try_breaks(groups: [Group], breaks: Int, frame: Frame, scale: Scale) -> List<Int>? {
  var lines = List<(Points, List<MeasuredWord>)>(), bit = 0
  for group in groups {
    for at, word in group.words {
      if at == 0 or ((breaks >> bit) & 1) == 1 { lines.push((scale.size_of(group.percent), [])) }
      lines[lines.size - 1].1.push(word)
      bit += 1
    }
  }

  total = lines.sum(line => line.0.units)
  if total > frame.max_total() { return none }
  for at, (size, words) in lines {
    slot = Slot { size, count: 1, above: lines[..at].sum(line => line.0.units), total }
    _ = try frame.wrap_in(words, slot)
  }

  lines.map(line => line.1.size)
}

test "the way that's taken is the best of all at the largest size" (
  sample: Sample,
  radius: Radius,
  is_round: Bool,
  align: fit.Align,
) {
  side = radius * 1000
  frame = if is_round { disc(side, align) } else { box(side, side, align) }
  groups = groups_in(sample)
  sizes: Sizes = [40, 32, 28, 24, 21.3, 20, 16, 12, 8, 5]
  var expected: (Points, List<Int>)? = none
  for size in sizes {
    scale = Scale { label: size, smallest: 5 }
    ways = List
      .filled_by(1 << sample.size, bits => bits)
      .filter_map(bits => try_breaks(groups, bits, frame, scale))
    if ways.max_by(lengths => (-lengths.size, copy lengths)) is some(best) {
      expected = (size, best)
      break
    }
  }

  expect fitted(groups, frame, sizes) == expected
}
