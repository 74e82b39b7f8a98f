// What goes on each label, and at which sizes. It's read from JSON.
import json { Json }
import ./fit { Align, Frame, Points, Sizes, Tenths }
import ./shape { Shape }

type Lines = List<Text> where not it.is_empty(), "needs at least one line"
type Step = Tenths where 0 < it <= 1000
type Millimeters = Decimal(3)
type Padding = Millimeters where 0 <= it <= 10_000

pub data Layout {
  lines: Lines,
  largest_size: Points = 12,
  smallest_size: Points = 6,
  size_step: Step = 0.5,
  align: Align? = none,
  padding_mm: Padding = 2,
} where smallest_size <= largest_size, "smallest_size is above largest_size"

Layout is Json

pub data NoRoom {}

NoRoom is Shown {
  fn text(self) -> Text { "the padding leaves no room for text on this sheet's labels" }
}

pub fn parse(text: Str) -> Layout { json.decode_strict<Layout>(text) }

// The sizes step down from the largest. The smallest is allowed even if the steps pass it by.
pub fn Layout.sizes(self) -> Sizes {
  claim result.first() == @largest_size and result.last() == @smallest_size
  claim every at in 0..result.size - 1 {
    result[at].units == @largest_size.units - at * @size_step.units
  }

  claim every at in 1..result.size { result[at - 1] - result[at] <= @size_step }

  var sizes = List<Points>(), size: Tenths = @largest_size
  while size > @smallest_size {
    sizes.push(size)
    size -= @size_step
  }

  sizes.push(@smallest_size)
  sizes
}

// Unless the layout says otherwise, text is centered on a round label and flush left on others.
pub fn Layout.frame(self, label: Shape) -> Frame {
  area = label.inset(@padding_mm.units) else fail NoRoom {}
  usual: Align = if label.is_circle() { :center } else { :left }
  Frame { area, align: @align else usual }
}
