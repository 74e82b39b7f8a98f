const address_sheet: Str = embed "../examples/a4-21.json"
const letter_sheet: Str = embed "../examples/letter-30.json"
const round_sheet: Str = embed "../examples/a4-round-12.json"

test "positions run across each row" {
  sheet = parse(address_sheet)
  expect sheet.positions() == 21
  expect sheet.center(0) == Point { x: 39_000, y: 34_200 }
  expect sheet.center(1) == Point { x: 105_000, y: 34_200 }
  expect sheet.center(20) == Point { x: 171_000, y: 262_800 }
}

test "a sheet can be measured in inches" {
  sheet = parse(letter_sheet)
  expect (sheet.across.page, sheet.down.page) == (215_900, 279_400)
  expect sheet.center(4) == Point { x: 107_949, y: 50_800 }
}

test "a round label is a square whose corners meet" {
  expect parse(round_sheet).shape
    == Shape { half_width: 30_000, half_height: 30_000, radius: 30_000 }
}

test "labels may reach the edge of the page, but not pass it" {
  expect parse(address_sheet.replace("210", "202.75")).positions() == 21
  expect parse(address_sheet.replace("210", "202.74")) fails Error.too_wide
  expect parse(address_sheet.replace(`"rows": 7`, `"rows": 8`)) fails Error.too_tall
}

test "measurements that can't be right are refused" {
  expect parse(address_sheet.replace("63.5", "0")) fails Error.no_size
  expect parse(address_sheet.replace(`radius": 2`, `radius": 20`)) fails Error.corners_overlap
  expect parse(letter_sheet.replace("8.5", "850")) fails Error.too_large
  expect parse(address_sheet.replace("2.5", "-1")) fails json.Error { path: "column_gap", .. }
  expect parse(address_sheet.replace("column_gap", "colum_gap")) fails json.Error { .. }
}
