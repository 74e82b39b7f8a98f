// A sheet's measurements, read from JSON and kept in micrometers.
import json { Json }
import ./shape { Length, Shape }

// Six places hold any number of 64ths of an inch, in inches or in millimeters.
pub type Number = Decimal(6)
type Distance = Number where 0 <= it <= 10_000
type Count = Int where 1 <= it <= 1000

table Unit | micrometers: Int {
  mm       | 1000
  inch     | 25_400
}

data Rectangle { width: Distance, height: Distance, corner_radius: Distance = 0 }
data Round { diameter: Distance }
type Outline = rectangle(Rectangle) | round(Round)
data Paper { width: Distance, height: Distance }

data SheetFile {
  unit: Unit = :mm,
  page: Paper,
  label: Outline,
  columns: Count,
  rows: Count,
  left_margin: Distance,
  top_margin: Distance,
  column_gap: Distance = 0,
  row_gap: Distance = 0,
}

Outline is Json { tag = :member("shape") }
SheetFile is Json

// A place on the page, in micrometers from its top left corner.
pub data Point { x: Int, y: Int }

// The labels along one side of the page.
pub data Axis { page: Length, margin: Length, label: Length, gap: Length, count: Count }

pub type Sheet { pub readonly across: Axis, pub readonly down: Axis, pub readonly shape: Shape }
  claim 2 * @shape.half_width <= @across.label and 2 * @shape.half_height <= @down.label
  claim @across.is_on_page() and @down.is_on_page()

pub table Error   | message: Str {
  too_large       | "a length is over 10 meters"
  no_size         | "a label needs a width and a height"
  corners_overlap | "the corner radius is more than half of the label's width or height"
  too_wide        | "the columns run off the right edge of the page"
  too_tall        | "the rows run off the bottom of the page"
}

Error is Shown {
  fn text(self) -> Text { @message }
}

// This rounds down, so that labels that fill the page exactly aren't found to run off it.
fn Unit.length(self, distance: Distance) -> Length {
  Length.of(distance.units * @micrometers / 1_000_000) else fail Error.too_large
}

fn Axis.is_on_page(self) -> Bool { @margin + @count * (@label + @gap) - @gap <= @page }

fn Axis.center(self, index: Int) -> Int { @margin + index * (@label + @gap) + @label / 2 }

pub fn parse(text: Str) -> Sheet {
  file = json.decode_strict<SheetFile>(text)
  unit = file.unit
  (width, height, radius) = match file.label {
    :rectangle(box) =>
      (unit.length(box.width), unit.length(box.height), unit.length(box.corner_radius))
    :round(disc) =>
      (unit.length(disc.diameter), unit.length(disc.diameter), unit.length(disc.diameter) / 2)
  }

  if width == 0 or height == 0 { fail Error.no_size }
  if radius > min(width, height) / 2 { fail Error.corners_overlap }

  across = Axis {
    page: unit.length(file.page.width),
    margin: unit.length(file.left_margin),
    label: width,
    gap: unit.length(file.column_gap),
    count: file.columns,
  }

  down = Axis {
    page: unit.length(file.page.height),
    margin: unit.length(file.top_margin),
    label: height,
    gap: unit.length(file.row_gap),
    count: file.rows,
  }

  if not across.is_on_page() { fail Error.too_wide }
  if not down.is_on_page() { fail Error.too_tall }
  shape = Shape { half_width: width / 2, half_height: height / 2, radius }
  Sheet { across, down, shape }
}

pub fn Sheet.positions(self) -> Size { @across.count * @down.count }

// Positions run across each row, from the top left, and are counted from 0.
pub fn Sheet.center(self, position: Int) -> Point {
  require 0 <= position < @positions()

  Point { x: @across.center(position % @across.count), y: @down.center(position / @across.count) }
}

// Every label is on the page, and what's inside one label is never inside another.
pub proof fn labels_are_apart(sheet: Sheet, position: Size, other: Size) {
  require position < sheet.positions() and other < sheet.positions()

  spec center = sheet.center(position)
  spec shape = sheet.shape
  claim shape.half_width <= center.x <= sheet.across.page - shape.half_width
  claim shape.half_height <= center.y <= sheet.down.page - shape.half_height
  claim position == other
    or (center.x - sheet.center(other).x).abs() >= 2 * shape.half_width
    or (center.y - sheet.center(other).y).abs() >= 2 * shape.half_height
}
