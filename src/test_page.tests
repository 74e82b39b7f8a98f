import ./page_reader { read_page }
import ./samples { a4_sheet, one_label_sheet }

test "the crosses are 20 mm from their edges, and every position has its number" {
  page = draw(sheet.parse(a4_sheet), none)
  expect page.contains(each("M0 20L25 20", "M20 0L20 25", "M0 277L25 277", "M20 297L20 272"))
  expect page.contains("<title>{each(1..22)}</title>")
}

test "a corrected page says so, so that nobody measures it for a new correction" {
  paper = sheet.parse(a4_sheet)
  expect draw(paper, correction.parse("21,20,21,20", paper)).contains("CORRECTED TEST PAGE")
}

test "paper of any size gets a test page" {
  side = each("0.001", "1", "25", "10000")
  expect draw(sheet.parse(one_label_sheet(side, side)), none).ends_with("</svg>\n")
}

// Where the caption that says just this is centered, as in "10 23.333".
fn center_of(caption: Str, page: Str) -> Text {
  captions = read_page(page).letterings
  copy (captions.first_where(each => each.text() == caption) else panic("it's on the page")).center
}

test "each letter is beside the arm that --measured takes it for" {
  page = draw(sheet.parse(a4_sheet), none)
  expect ["A", "B", "C", "D"].map(letter => center_of(letter, page))
    == ["10 23.333", "23.333 10", "10 273.667", "23.333 287"]
}

test "each position has its label's outline, and the number that --used knows it by" {
  page = draw(sheet.parse(a4_sheet), none)
  expect ["1", "2", "4", "21"].map(number => center_of(number, page))
    == ["39 34.2", "105 34.2", "39 72.3", "171 262.8"]
  corner = each("x='7.25' y='15.15'", "x='73.25' y='15.15'", "x='139.25' y='243.75'")
  expect page.contains("<rect {corner} width='63.5' height='38.1' rx='2'")
}

test "on small paper, the page says where its crosses are meant to be" {
  file = one_label_sheet("60", "90", diameter: "50", left_margin: "5", top_margin: "20")
  page = draw(sheet.parse(file), each(none, some(correction.unchanged)))
  expect page.contains(each("15 mm.<", "M0 15L18.75 15", "M15 90L15 71.25"))
}

test "a third cross is level with the top one, and its arm E runs to the right edge" {
  page = draw(sheet.parse(a4_sheet), each(none, some(correction.unchanged)))
  expect page.contains(each("M210 20L185 20", "M190 15L190 25"))
  expect center_of("E", page) == "200 23.333"
}

// All of the page's text, as it's read.
fn text_of(page: Str) -> Text {
  read_page(page).letterings.flat_map(each => each.lines.map(line => copy line.text)).join(" ")
}

test "the page says what A and E add up to, unless the printer changes its width" {
  (width, sum) = each(("210", "40"), ("80", "40"), ("60", "30"), ("50.5", "25.25"))
  file = one_label_sheet(width, "297", diameter: "50", top_margin: "20")
  page = draw(sheet.parse(file), each(none, some(correction.unchanged)))
  expect text_of(page).contains(
    "A and E should add up to {sum} mm, within 2 mm. "
      + "Otherwise the printer changes the page&#39;s width, which can&#39;t be corrected."
  )
}

test "a length is never parted from its unit, however narrow the paper" {
  page = draw(sheet.parse(one_label_sheet("{each(20..60)}", "297")), none)
  lines = read_page(page).letterings.flat_map(each => each.lines.map(line => copy line.text))
  expect lines.sum(line => line.count(" mm")) == 3
  expect not lines.any(line => line.starts_with("mm") or line.contains(tie))
}
