import ./samples { a4_sheet, one_label_sheet }

test "a straight printer needs no correction" {
  expect parse("20,20,20,20", sheet.parse(a4_sheet)).apply(Point { x: 5, y: 7 }) == (5.0, 7.0)
}

test "a printer that's 2 mm right and 1 mm high is aimed left and low" {
  expect parse("22, 19, 22, 21", sheet.parse(a4_sheet)).apply(Point { x: 50_000, y: 50_000 })
    == (48_000.0, 51_000.0)
}

test "a reading of 13/16 of an inch can be given in millimeters" {
  expect parse("20.6375,20,20.6375,20", sheet.parse(a4_sheet)).apply(Point { x: 1000, y: 0 })
    == (363.0, 0.0)
}

test "readings that can't be right are refused" {
  paper = sheet.parse(a4_sheet)
  expect parse(
    each("", "20,20,20", "20,20,20,20,20", "20,20,20,x", "20,20,-1,20"),
    paper,
  ) fails :not_four_readings
  expect parse(each("23.4,25.1,23.4,25.1", "210,20,21,20", "20,20,20,277"), paper) fails :scaled(_)
}

type Shift = Int where -9500 <= it <= 9500
type Milliradians = Int where -20 <= it <= 20
type Across = Int where 0 <= it <= 210_000
type Down = Int where 0 <= it <= 297_000

// It turns the page around its top left corner, which isn't the point that the correction uses.
// Its readings are all inside the limits, including C, which both the shift and the turn change.
data CrookedPrinter { right: Shift, down: Shift, turn: Milliradians }
  where (right - 277 * turn).abs() <= 9990

fn CrookedPrinter.print(self, x: F64, y: F64) -> (F64, F64) {
  angle = y.atan2(x) + F64(@turn) / 1000.0
  (x.hypot(y) * angle.cos() + F64(@right), x.hypot(y) * angle.sin() + F64(@down))
}

test "a crooked printer's ink lands within 0.01 mm of where it's wanted" (
  printer: CrookedPrinter,
  x: Across,
  y: Down,
) {
  top = printer.print(20_000.0, 20_000.0)
  bottom = printer.print(20_000.0, 277_000.0)
  readings = [top.0, top.1, bottom.0, 297_000.0 - bottom.1].map(each => (each / 1000.0).to_fixed(3))
  aim = parse(readings.join(","), sheet.parse(a4_sheet)).apply(Point { x, y })
  ink = printer.print(aim.0, aim.1)
  expect (ink.0 - F64(x)).hypot(ink.1 - F64(y)) < 10.0
}

fn paper_of(width: Int, height: Int) -> Sheet {
  sheet.parse(one_label_sheet("{width}", "{height}", diameter: "1"))
}

test "the crosses may be 1% too near or too far apart, and no more" {
  // They're meant to be 257 mm apart, so that's 2.57 mm.
  paper = paper_of(210, 297)
  expect parse(each("20,20,20,22.57", "20,20,20,17.43", "20,21,20,21.57"), paper) succeeds
  expect parse(each("20,20,20,22.571", "20,20,20,17.429", "20,21,20,21.571"), paper) fails :scaled(
    _
  )

  // The distance is measured along the slant, which adds 0.051 mm when C is 5.14 mm beyond A.
  expect parse("20,20,25.14,17.481", paper) succeeds
  expect parse("20,20,25.14,17.48", paper) fails :scaled(_)
}

test "on short paper, the crosses may still be 1 mm off" {
  paper = paper_of(100, 100)
  expect parse(each("20,20,20,21", "20,20,20,19"), paper) succeeds
  expect parse(each("20,20,20,21.001", "20,20,20,18.999"), paper) fails :scaled(_)
}

test "a page that was scaled to fit is refused with its scale" {
  _ = parse("23.4,25.14,23.4,25.14", paper_of(210, 297)) catch problem {
    expect "{problem}".starts_with("the crosses are 96.0% as far apart as they should be.")
    return
  }

  expect false
}

test "a ruler's error is shared between the two ends of the page" {
  expect parse("20,20,20,22", paper_of(210, 297)).apply(Point { x: 0, y: 0 }) == (0.0, 1000.0)
}

test "on paper with a side under 80 mm, the crosses are a quarter of that side from the edges" {
  expect [(81, 297), (80, 297), (79, 297), (297, 60)].map(((w, h)) => cross_inset(paper_of(w, h)))
    == [20_000, 20_000, 19_750, 15_000]
  expect parse("15,15,15,15", paper_of(60, 90)).apply(Point { x: 5, y: 7 }) == (5.0, 7.0)
}

type SixtyFourths = Int where 0 <= it <= 128

test "any mark on an inch ruler can be a reading" (mark: SixtyFourths) {
  left = (F64(mark) / 64.0 * 25.4).to_fixed(6)
  expect in_micrometers(parse_reading(left)) == mark * 25_400 / 64

  // Only these marks are from 10 to 30 mm.
  if mark is not 26..=75 {
    expect parse("{left},20,{left},20", sheet.parse(a4_sheet)) fails :too_far("A", _)
    return
  }

  aim = parse("{left},20,{left},20", sheet.parse(a4_sheet))
  expect aim.apply(Point { x: mark * 25_400 / 64, y: 0 }) == (20_000.0, 0.0)
}

test "whatever is typed, an A4 page is never turned by more than 1.2 degrees" {
  paper = paper_of(210, 297)
  typed = ["0", "2", "10", "12", "17.5", "20", "22.5", "25", "30", "38", "190", "277"]
  (a, c) = (each(typed), each(typed))
  for b in typed {
    for d in typed {
      aim = parse("{a},{b},{c},{d}", paper) catch _ { continue }
      expect aim.angle.to_degrees().abs() <= 1.2
    }
  }
}

test "each reading may be from 10 to 30 mm, and the first that isn't is named" {
  paper = paper_of(210, 297)
  expect parse(each("10,10,10,30", "30,30,30,10"), paper) succeeds
  (readings, letter) = each(
    ("9.999999,20,10,20", "A"),
    ("30.000001,20,30,20", "A"),
    ("20,9.999999,20,30", "B"),
    ("20,30.000001,20,10", "B"),
    ("10,20,9.999999,20", "C"),
    ("30,20,30.000001,20", "C"),
    ("20,30,20,9.999999", "D"),
    ("20,10,20,30.000001", "D"),
    ("31,31,31,9", "A"),
    ("30,31,31,9", "B"),
    ("30,30,31,9", "C"),
  )
  expect parse(readings, paper) fails :too_far(named, _) and named == letter
}

test "on small paper, the limits go by where its crosses are" {
  // They're 15.75 mm from the edges.
  paper = paper_of(63, 90)
  expect parse("7.875,23.625,7.875,7.875", paper) succeeds
  _ = parse(each("7.874,15.75,7.875,15.75", "23.626,15.75,23.625,15.75"), paper) catch problem {
    expect "{problem}".starts_with("A is too far from 15.75 mm.")
    return
  }

  expect false
}

test "a reading that's just at a limit is accepted, even between two micrometers" {
  // On paper that's 2.5 inches wide, the crosses are 5/8 inch from the edges, and this is 5/16.
  file = one_label_sheet("2.5", "4", diameter: "1", unit: "inch")
  expect parse("7.9375,15.875,7.9375,15.875", sheet.parse(file)) succeeds
}

test "A and C may differ by 2% of the distance between the crosses, or by 1 mm if that's more" {
  (height, at_limit, beyond) =
    each((297, "25.14", "25.140001"), (100, "21.2", "21.200001"), (80, "21", "21.000001"))
  paper = paper_of(210, height)
  expect parse(each("20,20,{at_limit},20", "{at_limit},20,20,20"), paper) succeeds
  expect parse(each("20,20,{beyond},20", "{beyond},20,20,20"), paper) fails :slanted
}

test "a scaled page is reported first, and then a reading that's too far, and then the slant" {
  paper = paper_of(210, 297)
  expect parse("20,20,56.5,20", paper) fails :scaled(_)
  expect parse("20,20,56.4,20", paper) fails :too_far("C", _)
  expect parse("20,20,30,20", paper) fails :slanted
}
