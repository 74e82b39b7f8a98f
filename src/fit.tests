import ./samples { box, disc, inch }

fn whole(size: Points, count: Size) -> Slot {
  Slot { size, count, above: 0, total: count * size.units }
}

test "a circle's lines are chords" {
  // The bands' outer edges are 0.6 and 1.8 inches from the center of a circle 6 inches across.
  expect disc(3 * inch).rooms(whole(72, 3)) == [4800, 5878, 4800]
  expect disc(3 * inch, :left).rooms(whole(72, 3)) == [4800, 5339, 4800]
}

test "lines are placed around the center" {
  expect [0, 1].map(line => baseline(line, 2)) == [-270, 930]
  expect Align.all.map(align => box(inch, inch, align).line_start(whole(72, 1), 600))
    == [-1000, -300, 400]
}

test "smaller lines under a large one have the chords of their own bands" {
  // The text is 3.6 inches tall, and these two bands run from 0.6 to 1.8 inches below the center.
  slot = Slot { size: 36, count: 2, above: 1440, total: 2160 }
  expect to_micrometers(slot.middle()) == inch * 12 / 10
  expect disc(3 * inch).rooms(slot) == [10_998, 9600]

  // They share the top line's edge, 2.4 inches from the center.
  expect disc(3 * inch, :left).line_start(slot, 600) == -4800
  expect disc(3 * inch, :left).rooms(slot) == [10_299, 9600]
}
