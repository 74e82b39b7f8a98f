// Cancels a printer's error, from where it put the two crosses of the test page. The crosses are
// near the top and bottom of the left edge, so that every measurement is a short one.
import ./sheet { Point, Sheet }

// In millimeters.
type Reading = sheet.Number where 0 <= it <= 10_000

// The top cross's distances from the left and top edges, and then the bottom cross's from the left
// and bottom edges.
data Readings { a: Reading, b: Reading, c: Reading, d: Reading }

// How far each cross is meant to be from its two edges. It's less only on very small paper.
pub fn cross_inset(paper: Sheet) -> Int { min(20_000, min(paper.across.page, paper.down.page) / 4) }

pub fn crosses(paper: Sheet) -> (Point, Point) {
  inset = cross_inset(paper)
  (Point { x: inset, y: inset }, Point { x: inset, y: paper.down.page - inset })
}

// Turns the page's drawing around `from`, and then moves that point to `to`. The angle is in
// radians, clockwise.
pub data Correction { from: Point, to: Point, angle: F64 }

pub const unchanged = Correction {
  from: Point { x: 0, y: 0 },
  to: Point { x: 0, y: 0 },
  angle: 0.0,
}

pub type Error =
  | not_four_readings
  | scaled(percent: F64)
  | too_far(letter: Text, straight: sheet.Number)
  | slanted

const measure_again = "Check what you typed, and measure again"

Error is Shown {
  fn text(self) -> Text {
    match self {
      :not_four_readings =>
        "expected the test page's A, B, C and D in millimeters, as in 21,19.5,22.5,20.5"
      :scaled(percent) => {
        "the crosses are {percent.to_fixed(1)}% as far apart as they should be. "
          + "Print the test page at 100%, and measure it again"
      }
      :too_far(letter, straight) =>
        "{letter} is too far from {straight.text().without_trailing_zeros()} mm. {measure_again}"
      :slanted => "A and C are too far apart. {measure_again}"
    }
  }
}

fn parse_reading(text: Str) -> Reading {
  number = sheet.Number.read(text.trim()) else fail Error.not_four_readings
  Reading.of(number) else fail Error.not_four_readings
}

fn parse_readings(text: Str) -> Readings {
  [a, b, c, d] = text.split(',').list().map(parse_reading) else fail Error.not_four_readings
  Readings { a, b, c, d }
}

fn in_micrometers(reading: Reading) -> Int { reading.units / 1000 }

fn in_millimeters(length: Int) -> sheet.Number { sheet.Number.units(length * 1000) }

// Each reading is from half to one and a half times what a straight printer gives. A and C differ
// by at most 2% of the distance between the crosses, or by 1 mm. The lengths are in nanometers.
spec fn Readings.are_within_limits(self, paper: Sheet) -> Bool {
  straight = 1000 * cross_inset(paper)
  between_crosses = 1000 * paper.down.page - 2 * straight
  slant = (@a.units - @c.units).abs()
  [@a, @b, @c, @d].all(reading => straight <= 2 * reading.units <= 3 * straight)
    and (100 * slant <= 2 * between_crosses or slant <= 1_000_000)
}

fn middle(a: Point, b: Point) -> Point { Point { x: (a.x + b.x) / 2, y: (a.y + b.y) / 2 } }

pub fn parse(text: Str, paper: Sheet) -> Correction {
  // Readings outside the limits are refused, and those inside only if the page was scaled.
  claim if succeeds {
    parse_readings(text) returns typed and typed.are_within_limits(paper)
  }

  claim if parse_readings(text) returns typed and typed.are_within_limits(paper) {
    succeeds or fails Error.scaled(_)
  }

  // Whatever is typed, and on any paper, the page isn't shifted more than 10 mm either way.
  claim if succeeds {
    (result.to.x - result.from.x).abs() <= 10_000 and (result.to.y - result.from.y).abs() <= 10_000
  }

  readings = parse_readings(text)
  top = Point { x: in_micrometers(readings.a), y: in_micrometers(readings.b) }
  bottom = Point { x: in_micrometers(readings.c), y: paper.down.page - in_micrometers(readings.d) }
  (meant_top, meant_bottom) = crosses(paper)

  // Shifting and turning can't mend a page that was scaled to fit. A smaller difference is the
  // ruler's, and is shared between the two ends.
  across = F64(bottom.x - top.x)
  down = F64(bottom.y - top.y)
  meant = F64(meant_bottom.y - meant_top.y)
  found = across.hypot(down)
  if (found - meant).abs() > max(meant / 100.0, 1000.0) { fail Error.scaled(100.0 * found / meant) }

  // A bigger error is more likely to be a slip than the printer's. The readings are judged as they
  // were typed, since rounding could take one across a limit.
  straight = in_millimeters(cross_inset(paper))
  for (letter, reading) in [
    ("A", readings.a),
    ("B", readings.b),
    ("C", readings.c),
    ("D", readings.d),
  ] {
    if (reading - straight).abs() * 2 > straight { fail Error.too_far(letter, straight) }
  }

  slant = (readings.a - readings.c).abs()
  if slant > 1 and slant * 50 > in_millimeters(meant_bottom.y - meant_top.y) { fail Error.slanted }

  Correction {
    from: middle(top, bottom),
    to: middle(meant_top, meant_bottom),
    angle: across.atan2(down),
  }
}

// Where to draw, in micrometers, so that the printer's ink lands on the point.
pub fn Correction.apply(self, point: Point) -> (F64, F64) {
  x = F64(point.x - @from.x)
  y = F64(point.y - @from.y)
  (
    F64(@to.x) + x * @angle.cos() - y * @angle.sin(),
    F64(@to.y) + x * @angle.sin() + y * @angle.cos(),
  )
}
