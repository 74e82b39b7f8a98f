// Says how much room each line has in a shape, and where it goes. The lines are centered from top
// to bottom, and each takes up a band that's `font.line_height` tall at its own size.
import ./font { line_height }
import ./shape { Shape }
import ./wrap { MeasuredWord }

pub type Tenths = Decimal(1)
pub type Points = Tenths where 1 <= it <= 1000

// From the largest to the smallest.
pub type Sizes = List<Points>
  where every at in 0..it.size {
    every later in at + 1..it.size { it[later] < it[at] }
  }

pub type Align = left | center | right

// The space for the text, and how the lines sit in it.
pub data Frame { area: Shape, align: Align }

// Where `count` lines of one size sit in a label's text. The sizes of the lines above them add up
// to `above`, and those of all the label's lines to `total`. Both are in tenths of a point.
pub data Slot { size: Points, count: Size, above: Size, total: Size }
  where above + count * size.units <= total

// What the sizes add up to, down to the slot's last line.
pub spec fn Slot.end(self) -> Int { @above + @count * @size.units }

// A font unit is a thousandth of the size, whose units are tenths of a point. So lines of all sizes
// can be measured exactly in specks, which are the font units of a tenth of a point. There are 72
// points in an inch, which is 25,400 micrometers.
spec fn micrometers(specks: Int) -> Int { (specks * 25_400).ceil_div(1000 * 10 * 72) }

// These two round against the text, so that it's never taken to fit when it doesn't.
pub fn to_micrometers(specks: Int) -> Int {
  claim result == micrometers(specks)

  (specks * 127).ceil_div(3600)
}

fn to_font_units(length: shape.Length, size: Points) -> Size {
  claim micrometers(result * size.units) <= length < micrometers((result + 1) * size.units)

  length * 3600 / (size.units * 127)
}

// How far lines reach to each side of their own middle, in specks, if their sizes add up to that.
fn half_height(total: Int) -> Int { total * (line_height / 2) }

// The most that the sizes of a label's lines can add up to.
pub fn Frame.max_total(self) -> Size {
  // Those lines are no taller than the shape, and any more would be.
  claim micrometers(half_height(result)) <= @area.half_height
  claim micrometers(half_height(result + 1)) > @area.half_height

  @area.half_height * 3600 / (127 * (line_height / 2))
}

// How far the slot's middle is below the label's center, in specks.
pub fn Slot.middle(self) -> Int { half_height(2 * @above + @count * @size.units - @total) }

// The distance from the center to the further edge of a line's band, in specks.
fn Slot.outer_edge(self, line: Size) -> Int {
  above = @above + line * @size.units
  half_height(max(@total - 2 * above, 2 * (above + @size.units) - @total))
}

// How far a line may run to each side of the center, in font units, if its band goes out to `y`.
fn reach(area: Shape, size: Points, y: Size) -> Size {
  require to_micrometers(y) <= area.half_height

  // That's as far as the line's corners are inside the shape, and no less.
  claim area.contains(micrometers(result * size.units), micrometers(y))
  claim not area.contains(micrometers((result + 1) * size.units), micrometers(y))

  to_font_units(area.reach_at(to_micrometers(y)), size)
}

// Lines that are flush left or right share one straight edge, which is where the narrowest of them
// has to begin. That's the label's first.
fn Frame.flush_edge(self, slot: Slot) -> Size {
  // It's as far out as the top line's corner can go.
  spec top = micrometers(half_height(slot.total))
  claim @area.contains(micrometers(result * slot.size.units), top)
  claim not @area.contains(micrometers((result + 1) * slot.size.units), top)

  reach(@area, slot.size, half_height(slot.total))
}

// Whether there's a flush edge that depends on how tall the text is.
pub fn Frame.has_moving_edge(self) -> Bool { @align is not :center and @area.radius > 0 }

fn Frame.room(self, slot: Slot, line: Size) -> Int {
  proved require line < slot.count and slot.total <= @max_total()
  claim never panics

  own = reach(@area, slot.size, slot.outer_edge(line))
  match @align {
    :center => 2 * own
    :left | :right => @flush_edge(slot) + own
  }
}

fn Frame.rooms(self, slot: Slot) -> List<Int> {
  proved require slot.total <= @max_total()
  claim never panics
  claim result.size == slot.count and every line, room in result { room == @room(slot, line) }

  List.filled_by(slot.count, line => @room(slot, line))
}

// Where a line of that width begins, in font units to the right of the center.
pub fn Frame.line_start(self, slot: Slot, width: Size) -> Int {
  match @align {
    :left => -@flush_edge(slot)
    :center => -(width / 2)
    :right => @flush_edge(slot) - width
  }
}

// Where a line's baseline is, in font units below its slot's middle.
pub fn baseline(line: Size, count: Size) -> Int {
  line * line_height - count * (line_height / 2) + font.ascent
}

// Whether the box around a line is inside the shape. It's enough to ask of its furthest corner.
// `baseline` is measured from `middle`, which is in specks below the center.
pub spec fn is_inside(
  area: Shape,
  size: Points,
  middle: Int,
  left: Int,
  width: Int,
  baseline: Int,
) -> Bool {
  x = max(left.abs(), (left + width).abs()) * size.units
  top = middle + (baseline - font.ascent) * size.units
  bottom = middle + (baseline + font.descent) * size.units
  area.contains(micrometers(x), micrometers(max(top.abs(), bottom.abs())))
}

// A line's room is exactly as wide as the line can be, with all four corners inside the shape.
pub proof fn room_is_exact(frame: Frame, slot: Slot, line: Size, width: Size) {
  require line < slot.count and slot.total <= frame.max_total()

  spec left = frame.line_start(slot, width)
  claim (width <= frame.room(slot, line))
    == is_inside(frame.area, slot.size, slot.middle(), left, width, baseline(line, slot.count))

  spec top = slot.middle() + (baseline(line, slot.count) - font.ascent) * slot.size.units
  spec x = max(left.abs(), (left + width).abs())
  spec y = max(top.abs(), (top + line_height * slot.size.units).abs())
  first_is_narrowest(frame, slot, line)
  spec limit = reach(frame.area, slot.size, slot.outer_edge(line))

  // The line has room just when its furthest corner is within its band's reach.
  prove y == slot.outer_edge(line) and (width <= frame.room(slot, line)) == (x <= limit)
  if x > limit and frame.area.contains(micrometers(x * slot.size.units), micrometers(y)) {
    no_holes(frame.area, slot.size, limit + 1, y, x, y)
  }
}

// This is why a line that starts at the flush edge can't stick out on that side.
proof fn first_is_narrowest(frame: Frame, slot: Slot, line: Size) {
  require line < slot.count and slot.total <= frame.max_total()

  spec first = frame.flush_edge(slot)
  spec own = reach(frame.area, slot.size, slot.outer_edge(line))
  claim first <= own

  if own < first {
    no_holes(frame.area, slot.size, own + 1, slot.outer_edge(line), first, half_height(slot.total))
  }
}

proof fn edge_comes_in(frame: Frame, slot: Slot, lower: Size) {
  require lower <= slot.total <= frame.max_total()

  spec edge = frame.flush_edge(slot)
  spec before = reach(frame.area, slot.size, half_height(lower))
  claim edge <= before

  if before < edge {
    no_holes(frame.area, slot.size, before + 1, half_height(lower), edge, half_height(slot.total))
  }
}

// A point that's nearer the center than one inside the shape is inside it too.
proof fn no_holes(area: Shape, size: Points, x: Int, y: Int, far_x: Int, far_y: Int) {
  require x <= far_x and y <= far_y
  require area.contains(micrometers(far_x * size.units), micrometers(far_y))
  claim area.contains(micrometers(x * size.units), micrometers(y))

  shape.has_no_holes(
    area,
    micrometers(x * size.units),
    micrometers(y),
    micrometers(far_x * size.units),
    micrometers(far_y),
  )
}

// Whether the words fit in the slot, if the lines are broken there.
pub spec fn Frame.fits(self, words: [MeasuredWord], slot: Slot, breaks: [Size]) -> Bool {
  slot.total <= @max_total() and wrap.is_wrapping(words, @rooms(slot), breaks)
}

// Each line of a wrapping that fits is put inside the shape.
pub proof fn line_is_inside(
  frame: Frame,
  words: [MeasuredWord],
  slot: Slot,
  breaks: [Size],
  line: Size,
  width: Size,
) {
  require frame.fits(words, slot, breaks) and line < slot.count
  require width == wrap.line_width(words, breaks[line], breaks[line + 1])

  claim is_inside(
    frame.area,
    slot.size,
    slot.middle(),
    frame.line_start(slot, width),
    width,
    baseline(line, slot.count),
  )

  room_is_exact(frame, slot, line, width)
}

// No line has more room than this, if the sizes of the label's lines add up to `total` or more. The
// taller a flush text is, the nearer to the center its edge comes.
fn Frame.most_room(self, size: Points, total: Size) -> Int {
  require total <= @max_total()
  claim every slot: Slot {
    every line in 0..slot.count {
      if slot.size == size and total <= slot.total <= @max_total() { @room(slot, line) <= result }
    }
  } by {
    if slot.size == size and total <= slot.total <= @max_total() {
      edge_comes_in(self, slot, total)
    }
  }

  half = to_font_units(@area.half_width, size)
  match @align {
    :center => 2 * half
    :left | :right => reach(@area, size, half_height(total)) + half
  }
}

// No way of breaking the words fits in fewer lines, in a text with that total or more.
pub fn Frame.fewest_lines(self, words: [MeasuredWord], size: Points, total: Size) -> Size {
  require total <= @max_total()
  claim every slot: Slot {
    every breaks: List<Size> {
      if slot.size == size and slot.total >= total and @fits(words, slot, breaks) {
        result <= slot.count <= words.size
      }
    }
  }

  widest = @most_room(size, total)
  fewest = wrap.fewest_lines(words, widest)
  prove every slot: Slot {
    every breaks: List<Size> {
      if slot.size == size and slot.total >= total and @fits(words, slot, breaks) {
        fewest <= slot.count <= words.size
      }
    }
  } by {
    wrap.no_line_is_empty(words, @rooms(slot), breaks, slot.count)
  }

  fewest
}

// Wraps the words in exactly the slot's lines, if there's any way to.
pub fn Frame.wrap_in(self, words: [MeasuredWord], slot: Slot) -> List<Size>? {
  require slot.total <= @max_total()
  claim if result is some(breaks) { @fits(words, slot, breaks) }
  claim if result is none {
    every breaks: List<Size> { not @fits(words, slot, breaks) }
  }

  wrap.wrap(words, @rooms(slot))
}
