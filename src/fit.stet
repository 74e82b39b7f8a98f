// Finds the largest type size at which words fit a shape. The lines are centered from top to
// bottom, and each takes up a band that's `font.line_height` tall.
import ./font { line_height }
import ./shape { Shape }
import ./wrap { Word }

pub type Tenths = Decimal(1)
pub type Points = Tenths where 1 <= it <= 1000

// From the largest to the smallest.
pub type Sizes = List<Points>
  where every at in 0..it.size {
    every later in at + 1..it.size { it[later] < it[at] }
  }

pub type Align = left | center | right

// The space for the text, and how the lines sit in it.
pub data Frame { area: Shape, align: Align }

// A font unit is a thousandth of the size, whose units are tenths of a point. There are 72 points
// in an inch, which is 25,400 micrometers.
spec fn micrometers(font_units: Int, size: Points) -> Int {
  (font_units * size.units * 25_400).ceil_div(1000 * 10 * 72)
}

// These two round against the text, so that it's never taken to fit when it doesn't.
pub fn to_micrometers(font_units: Int, size: Points) -> Int {
  claim result == micrometers(font_units, size)

  (font_units * size.units * 127).ceil_div(3600)
}

fn to_font_units(length: shape.Length, size: Points) -> Size {
  claim micrometers(result, size) <= length < micrometers(result + 1, size)

  length * 3600 / (size.units * 127)
}

fn max_lines(area: Shape, size: Points) -> Size {
  // That many lines are no taller than the shape, and one more would be.
  claim micrometers(result * (line_height / 2), size) <= area.half_height
  claim micrometers((result + 1) * (line_height / 2), size) > area.half_height

  to_font_units(area.half_height, size) / (line_height / 2)
}

// The distance from the center to the further edge of a line's band.
fn outer_edge(line: Size, count: Size) -> Int {
  max(count - 2 * line, 2 * (line + 1) - count) * (line_height / 2)
}

// How far that line may run to each side of the center, in font units.
fn reach(area: Shape, size: Points, line: Size, count: Size) -> Size {
  require line < count <= max_lines(area, size)

  // That's as far as the line's corners are inside the shape, and no less.
  spec y = micrometers(outer_edge(line, count), size)
  claim area.contains(micrometers(result, size), y)
  claim not area.contains(micrometers(result + 1, size), y)

  to_font_units(area.reach_at(to_micrometers(outer_edge(line, count), size)), size)
}

// Lines that are flush left or right share one straight edge, which is where the narrowest of them
// has to begin. That's the first.
fn Frame.flush_edge(self, size: Points, count: Size) -> Size {
  // It's as far out as the top line's corner can go.
  spec top = micrometers(count * (line_height / 2), size)
  claim @area.contains(micrometers(result, size), top)
  claim not @area.contains(micrometers(result + 1, size), top)

  reach(@area, size, 0, count)
}

fn Frame.room(self, size: Points, line: Size, count: Size) -> Int {
  own = reach(@area, size, line, count)
  match @align {
    :center => 2 * own
    :left | :right => @flush_edge(size, count) + own
  }
}

fn Frame.rooms(self, size: Points, count: Size) -> List<Int> {
  claim result.size == count and every line, room in result { room == @room(size, line, count) }

  List.filled_by(count, line => @room(size, line, count))
}

// Where a line of that width begins, in font units to the right of the center.
pub fn Frame.line_start(self, size: Points, count: Size, width: Size) -> Int {
  match @align {
    :left => -@flush_edge(size, count)
    :center => -(width / 2)
    :right => @flush_edge(size, count) - width
  }
}

// Where a line's baseline is, in font units below the center.
pub fn baseline(line: Size, count: Size) -> Int {
  line * line_height - count * (line_height / 2) + font.ascent
}

// Whether the box around a line is inside the shape. It's enough to ask of its furthest corner.
pub spec fn is_inside(area: Shape, size: Points, left: Int, width: Int, baseline: Int) -> Bool {
  x = max(left.abs(), (left + width).abs())
  y = max((baseline - font.ascent).abs(), (baseline + font.descent).abs())
  area.contains(micrometers(x, size), micrometers(y, size))
}

// A line's room is exactly as wide as the line can be, with all four corners inside the shape.
pub proof fn room_is_exact(frame: Frame, size: Points, line: Size, count: Size, width: Size) {
  require line < count <= max_lines(frame.area, size)

  spec left = frame.line_start(size, count, width)
  claim (width <= frame.room(size, line, count))
    == is_inside(frame.area, size, left, width, baseline(line, count))

  spec top = baseline(line, count) - font.ascent
  spec x = max(left.abs(), (left + width).abs())
  spec y = max(top.abs(), (top + line_height).abs())
  first_is_narrowest(frame.area, size, line, count)
  spec limit = reach(frame.area, size, line, count)

  // The line has room just when its furthest corner is within its band's reach.
  prove y == outer_edge(line, count) and (width <= frame.room(size, line, count)) == (x <= limit)
  if x > limit and frame.area.contains(micrometers(x, size), micrometers(y, size)) {
    no_holes(frame.area, size, limit + 1, y, x, y)
  }
}

// This is why a line that starts at the flush edge can't stick out on that side.
proof fn first_is_narrowest(area: Shape, size: Points, line: Size, count: Size) {
  require line < count <= max_lines(area, size)

  spec first = reach(area, size, 0, count)
  spec own = reach(area, size, line, count)
  claim first <= own

  if own < first {
    no_holes(area, size, own + 1, outer_edge(line, count), first, outer_edge(0, count))
  }
}

// A point that's nearer the center than one inside the shape is inside it too.
proof fn no_holes(area: Shape, size: Points, x: Int, y: Int, far_x: Int, far_y: Int) {
  require x <= far_x and y <= far_y
  require area.contains(micrometers(far_x, size), micrometers(far_y, size))
  claim area.contains(micrometers(x, size), micrometers(y, size))

  shape.has_no_holes(
    area,
    micrometers(x, size),
    micrometers(y, size),
    micrometers(far_x, size),
    micrometers(far_y, size),
  )
}

// Whether the words fit at that size, if the lines are broken there.
pub spec fn Frame.fits(self, words: [Word], size: Points, breaks: [Size]) -> Bool {
  count = breaks.size - 1
  0 <= count <= max_lines(@area, size) and wrap.is_wrapping(words, @rooms(size, count), breaks)
}

// Each line of a wrapping that fits is put inside the shape.
pub proof fn line_is_inside(
  frame: Frame,
  words: [Word],
  size: Points,
  breaks: [Size],
  line: Size,
  width: Size,
) {
  require frame.fits(words, size, breaks) and line < breaks.size - 1
  require width == wrap.line_width(words, breaks[line], breaks[line + 1])

  spec count = breaks.size - 1
  claim is_inside(
    frame.area,
    size,
    frame.line_start(size, count, width),
    width,
    baseline(line, count),
  )

  room_is_exact(frame, size, line, count, width)
}

// No way of breaking the words fits in fewer lines, since no line is wider than the shape.
fn Frame.fewest_lines(self, words: [Word], size: Points) -> Size {
  wrap.fewest_lines(words, 2 * to_font_units(@area.half_width, size))
}

// Wraps the words in as few lines as they fit in.
fn Frame.wrap_at(self, words: [Word], size: Points) -> List<Size>? {
  claim if result is some(breaks) { @fits(words, size, breaks) }
  claim if result is some(breaks) {
    every other: List<Size> {
      if @fits(words, size, other) { other.size >= breaks.size }
    }
  }

  claim if result is none {
    every breaks: List<Size> { not @fits(words, size, breaks) }
  }

  for count in @fewest_lines(words, size)..min(max_lines(@area, size), words.size) + 1 {
    if wrap.wrap(words, @rooms(size, count)) is some(breaks) { return breaks }
  }

  none
}

pub data Fit { size: Points, breaks: List<Size> }

pub fn Frame.largest_fit(self, words: [Word], sizes: Sizes) -> Fit? {
  claim if result is some(fit) { sizes.has(fit.size) and @fits(words, fit.size, fit.breaks) }

  // However the lines were broken, no larger size would fit. If the answer is none, no size would.
  claim every size in sizes {
    every breaks: List<Size> {
      if @fits(words, size, breaks) { result is some(fit) and fit.size >= size }
    }
  }

  for size in sizes {
    if @wrap_at(words, size) is some(breaks) { return Fit { size, breaks } }
  }

  none
}
