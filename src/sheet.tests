import ./samples { a4_sheet, letter_sheet, one_label_sheet, round_sheet }

test "positions run across each row" {
  sheet = parse(a4_sheet)
  expect sheet.positions() == 21
  expect sheet.center(0) == Point { x: 39_000, y: 34_200 }
  expect sheet.center(1) == Point { x: 105_000, y: 34_200 }
  expect sheet.center(20) == Point { x: 171_000, y: 262_800 }
}

test "a sheet can be measured in inches" {
  sheet = parse(letter_sheet)
  expect (sheet.across.page, sheet.down.page) == (215_900, 279_400)
  expect sheet.center(4) == Point { x: 107_949, y: 50_800 }
  expect sheet.shape == Shape { half_width: 33_337, half_height: 12_700, radius: 1587 }

  spaced = parse(letter_sheet.replace(`"rows": 10`, `"rows": 8, "row_gap": 0.25`))
  expect spaced.center(4) == Point { x: 107_949, y: 57_150 }
}

test "a margin of 5/32 of an inch is read as its maker gives it" {
  expect parse(letter_sheet.replace("0.1875", "0.15625")).across.margin == 3968
}

test "a round label is a square whose corners meet" {
  expect parse(round_sheet).shape
    == Shape { half_width: 30_000, half_height: 30_000, radius: 30_000 }
}

test "labels may reach the edge of the page, but not pass it" {
  expect parse(a4_sheet.replace("210", "202.75")).positions() == 21
  expect parse(a4_sheet.replace("210", "202.74")) fails Error.too_wide
  expect parse(a4_sheet.replace(`"rows": 7`, `"rows": 8`)) fails Error.too_tall
}

test "measurements that can't be right are refused" {
  expect parse(a4_sheet.replace("63.5", "0")) fails Error.no_size
  expect parse(a4_sheet.replace(`radius": 2`, `radius": 20`)) fails Error.corners_overlap
  expect parse(letter_sheet.replace("8.5", "850")) fails Error.too_large
  expect parse(a4_sheet.replace("2.5", "-1")) fails json.Error { path: "column_gap", .. }
  expect parse(a4_sheet.replace("column_gap", "colum_gap")) fails json.Error { .. }
}

// The ranges keep every sheet on its page, and every corner inside its label.
type Sixteenths = Int where 0 <= it <= 16
type Few = Int where 1 <= it <= 4

data Side { margin: Sixteenths, gap: Sixteenths, over_two_inches: Sixteenths, count: Few }

fn Side.label(self) -> Int { 32 + @over_two_inches }

fn Side.middle(self, index: Int) -> F64 {
  F64(@margin + index * (@label() + @gap)) + F64(@label()) / 2.0
}

// A sixteenth of an inch is 1,587.5 micrometers, and each length that's read may lose the half.
fn is_near(micrometers: Int, sixteenths: F64) -> Bool {
  (F64(micrometers) - sixteenths * 1587.5).abs() <= 5.0
}

test "every length is read in the sheet's unit" (
  unit: Unit,
  across: Side,
  down: Side,
  corner: Sixteenths?,
) {
  // A label with no corner radius here is round.
  tall = if corner is none {
    Side { ..down, over_two_inches: across.over_two_inches }
  } else {
    down
  }

  label = if corner is some(radius) {
    `"shape": "rectangle", "width": WIDTH, "height": HEIGHT, "corner_radius": `
      + written(radius, unit)
  } else {
    `"shape": "round", "diameter": WIDTH`
  }

  var file = `
    {"unit": "UNIT", "page": {"width": ACROSS, "height": DOWN}, "label": {LABEL},
    "columns": COLUMNS, "rows": ROWS, "left_margin": LEFT, "top_margin": TOP,
    "column_gap": BESIDE, "row_gap": BELOW}
    `
    .replace("UNIT", unit.name)
    .replace("LABEL", label)
  file = file.replace("COLUMNS", "{across.count}").replace("ROWS", "{tall.count}")
  for (name, sixteenths) in [
    ("ACROSS", 260),
    ("DOWN", 280),
    ("WIDTH", across.label()),
    ("HEIGHT", tall.label()),
    ("LEFT", across.margin),
    ("TOP", tall.margin),
    ("BESIDE", across.gap),
    ("BELOW", tall.gap),
  ] {
    file = file.replace(name, written(sixteenths, unit))
  }

  sheet = parse(file)
  expect is_near(sheet.across.page, 260.0) and is_near(sheet.down.page, 280.0)
  expect is_near(2 * sheet.shape.half_width, F64(across.label()))
  expect is_near(2 * sheet.shape.half_height, F64(tall.label()))
  expect is_near(
    sheet.shape.radius,
    corner.map(radius => F64(radius)) else F64(across.label()) / 2.0,
  )
  expect sheet.positions() == across.count * tall.count
  for row in 0..tall.count {
    for column in 0..across.count {
      center = sheet.center(row * across.count + column)
      expect is_near(center.x, across.middle(column)) and is_near(center.y, tall.middle(row))
    }
  }
}

fn written(sixteenths: Int, unit: Unit) -> Text {
  inches = F64(sixteenths) / 16.0
  match unit {
    :inch => inches.to_fixed(4)
    :mm => (inches * 25.4).to_fixed(4)
  }
}

type SixtyFourths = Int where 0 <= it <= 64

test "any mark on an inch ruler is read to the micrometer, in either unit" (mark: SixtyFourths) {
  inches = F64(mark) / 64.0
  (unit, length) = each(("inch", inches), ("mm", inches * 25.4))
  file = one_label_sheet("99", "99", diameter: "1", left_margin: length.to_fixed(6), unit: unit)
  expect parse(file).across.margin == mark * 25_400 / 64
}
