const a4_sheet: Str = embed "../examples/a4-21.json"

test "a straight printer needs no correction" {
  expect parse("20,20,20,20", sheet.parse(a4_sheet)).apply(Point { x: 5, y: 7 }) == (5.0, 7.0)
}

test "a printer that's 2 mm right and 1 mm high is aimed left and low" {
  expect parse("22, 19, 22, 21", sheet.parse(a4_sheet)).apply(Point { x: 50_000, y: 50_000 })
    == (48_000.0, 51_000.0)
}

test "a reading of 13/16 of an inch can be given in millimeters" {
  expect parse("20.6375,20,20.6375,20", sheet.parse(a4_sheet)).apply(Point { x: 1000, y: 0 })
    == (363.0, 0.0)
}

test "readings that can't be right are refused" {
  paper = sheet.parse(a4_sheet)
  expect parse(
    each("", "20,20,20", "20,20,20,20,20", "20,20,20,x", "20,20,-1,20"),
    paper,
  ) fails :not_four_readings
  expect parse(each("23.4,25.1,23.4,25.1", "210,20,21,20", "20,20,20,277"), paper) fails :scaled(_)
}

type Shift = Int where -8000 <= it <= 8000
type Milliradians = Int where -30 <= it <= 30
type Across = Int where 0 <= it <= 210_000
type Down = Int where 0 <= it <= 297_000

// It turns the page around its top left corner, which isn't the point that the correction uses.
data CrookedPrinter { right: Shift, down: Shift, turn: Milliradians }

fn CrookedPrinter.print(self, x: F64, y: F64) -> (F64, F64) {
  angle = y.atan2(x) + F64(@turn) / 1000.0
  (x.hypot(y) * angle.cos() + F64(@right), x.hypot(y) * angle.sin() + F64(@down))
}

test "a crooked printer's ink lands within 0.01 mm of where it's wanted" (
  printer: CrookedPrinter,
  x: Across,
  y: Down,
) {
  top = printer.print(20_000.0, 20_000.0)
  bottom = printer.print(20_000.0, 277_000.0)
  readings = [top.0, top.1, bottom.0, 297_000.0 - bottom.1].map(each => (each / 1000.0).to_fixed(3))
  aim = parse(readings.join(","), sheet.parse(a4_sheet)).apply(Point { x, y })
  ink = printer.print(aim.0, aim.1)
  expect (ink.0 - F64(x)).hypot(ink.1 - F64(y)) < 10.0
}

fn paper_of(width: Int, height: Int) -> Sheet {
  sheet.parse(
    `{"page": {"width": WIDTH, "height": HEIGHT}, "label": {"shape": "round", "diameter": 1}, "columns": 1, "rows": 1, "left_margin": 0, "top_margin": 0}`
      .replace("WIDTH", "{width}")
      .replace("HEIGHT", "{height}")
  )
}

test "the crosses may be 1% too near or too far apart, and no more" {
  // They're meant to be 257 mm apart, so that's 2.57 mm.
  paper = paper_of(210, 297)
  expect parse(each("20,20,20,22.57", "20,20,20,17.43", "20,21,20,21.57"), paper) succeeds
  expect parse(each("20,20,20,22.571", "20,20,20,17.429", "20,21,20,21.571"), paper) fails :scaled(
    _
  )

  // The distance is measured along the slant, which is 259.57 mm when C is 36.44 mm beyond A.
  expect parse("20,20,56.4,20", paper) succeeds
  expect parse("20,20,56.5,20", paper) fails :scaled(_)
}

test "on short paper, the crosses may still be 1 mm off" {
  paper = paper_of(100, 100)
  expect parse(each("20,20,20,21", "20,20,20,19"), paper) succeeds
  expect parse(each("20,20,20,21.001", "20,20,20,18.999"), paper) fails :scaled(_)
}

test "a page that was scaled to fit is refused with its scale" {
  _ = parse("23.4,25.14,23.4,25.14", paper_of(210, 297)) catch problem {
    expect "{problem}".starts_with("the crosses are 96.0% as far apart as they should be.")
    return
  }

  expect false
}

test "a ruler's error is shared between the two ends of the page" {
  expect parse("20,20,20,22", paper_of(210, 297)).apply(Point { x: 0, y: 0 }) == (0.0, 1000.0)
}

test "on paper with a side under 80 mm, the crosses are a quarter of that side from the edges" {
  expect [(81, 297), (80, 297), (79, 297), (297, 60)].map(((w, h)) => cross_inset(paper_of(w, h)))
    == [20_000, 20_000, 19_750, 15_000]
  expect parse("15,15,15,15", paper_of(60, 90)).apply(Point { x: 5, y: 7 }) == (5.0, 7.0)
}

type SixtyFourths = Int where 0 <= it <= 128

test "any mark on an inch ruler can be a reading" (mark: SixtyFourths) {
  left = (F64(mark) / 64.0 * 25.4).to_fixed(6)
  aim = parse("{left},20,{left},20", sheet.parse(a4_sheet))
  expect aim.apply(Point { x: mark * 25_400 / 64, y: 0 }) == (20_000.0, 0.0)
}

test "whatever is typed, an A4 page is never turned by more than 1.2 degrees" {
  paper = paper_of(210, 297)
  typed = ["0", "2", "10", "12", "17.5", "20", "22.5", "25", "30", "38", "190", "277"]
  (a, c) = (each(typed), each(typed))
  for b in typed {
    for d in typed {
      aim = parse("{a},{b},{c},{d}", paper) catch _ { continue }
      expect aim.angle.to_degrees().abs() <= 1.2
    }
  }
}
