// What goes on each label, and at which sizes. It's read from JSON.
import json { Json }
import ./fit { Align, Frame, Points, Sizes, Tenths }
import ./shape { Shape }
import ./stack { Percent }

pub data StyledLine {
  text: Text,
  size_percent: Percent = 100,
  bold: Bool = false,
  wrap: Bool = true,
}

// A line that needs no settings may be written as just its text.
pub type Entry = plain(Text) | styled(StyledLine)

Entry is Json { tag = :untagged }

pub fn Entry.line(self) -> StyledLine {
  match self {
    :plain(text) => StyledLine { text }
    :styled(line) => line
  }
}

type Entries = List<Entry> where not it.is_empty(), "needs at least one line"
type Step = Tenths where 0 < it <= 1000
type Millimeters = Decimal(3)
type Padding = Millimeters where 0 <= it <= 10_000

pub data Layout {
  lines: Entries,
  keep_together: List<Text> = [],
  largest_size: Points = 12,
  smallest_size: Points = 6,
  size_step: Step = 0.5,
  align: Align? = none,
  padding_mm: Padding = 2,
} where smallest_size <= largest_size, "smallest_size is above largest_size"

Layout is Json

pub data NoRoom {}

NoRoom is Shown {
  fn text(self) -> Text { "the padding leaves no room for text on this sheet's labels" }
}

pub fn parse(text: Str) -> Layout { json.decode_strict<Layout>(text) }

// The sizes step down from the largest. The smallest is allowed even if the steps pass it by.
pub spec fn Layout.allows(self, size: Points) -> Bool {
  @smallest_size <= size <= @largest_size
    and (size == @smallest_size or (@largest_size.units - size.units) % @size_step.units == 0)
}

pub fn Layout.sizes(self) -> Sizes {
  claim every size: Points { result.has(size) == @allows(size) }
  claim result.first() == @largest_size and result.last() == @smallest_size
  claim every at in 0..result.size - 1 {
    result[at].units == @largest_size.units - at * @size_step.units
  }

  claim every at in 1..result.size { result[at - 1] - result[at] <= @size_step }

  var sizes = List<Points>(), size: Tenths = @largest_size
  while size > @smallest_size {
    invariant size.units == @largest_size.units - sizes.size * @size_step.units

    sizes.push(size)
    size -= @size_step
  }

  sizes.push(@smallest_size)
  prove every allowed: Points {
    if @allows(allowed) and allowed > @smallest_size { sizes.has(allowed) }
  } by {
    at = (@largest_size.units - allowed.units) / @size_step.units

    // Its index is the number of steps down to it.
    prove 0 <= at < sizes.size - 1 and sizes[at] == allowed
  }

  sizes
}

// The text's area is the label less its padding. Unless the layout says otherwise, text is centered
// on a round label and flush left on others.
pub spec fn Layout.is_frame(self, frame: Frame, label: Shape) -> Bool {
  is_round = label.radius == label.half_width and label.radius == label.half_height
  frame.area.is_inset(label, @padding_mm.units)
    and frame.align == (@align else if is_round { :center } else { :left })
}

pub fn Layout.frame(self, label: Shape) -> Frame {
  claim fails == (@padding_mm.units >= min(label.half_width, label.half_height))
  claim if succeeds { @is_frame(result, label) }

  area = label.inset(@padding_mm.units) else fail NoRoom {}
  usual: Align = if label.is_circle() { :center } else { :left }
  Frame { area, align: @align else usual }
}
