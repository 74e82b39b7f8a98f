const a4_sheet: Str = embed "../examples/a4-21.json"

test "the crosses are 20 mm from their edges, and every position has its number" {
  page = draw(sheet.parse(a4_sheet), none)
  expect page.contains(each("M0 20L25 20", "M20 0L20 25", "M0 277L25 277", "M20 297L20 272"))
  expect page.contains("<title>{each(1..22)}</title>")
}

test "a corrected page says so, so that nobody measures it for a new correction" {
  paper = sheet.parse(a4_sheet)
  expect draw(paper, correction.parse("21,20,21,20", paper)).contains("CORRECTED TEST PAGE")
}

test "paper of any size gets a test page" {
  side = each("0.001", "1", "25", "10000")
  square = `"width": SIDE, "height": SIDE`.replace("SIDE", side)
  file = `{"page": {S}, "label": {"shape": "rectangle", S}, "columns": 1, "rows": 1, "left_margin": 0, "top_margin": 0}`
  expect draw(sheet.parse(file.replace("S", square)), none).ends_with("</svg>\n")
}
