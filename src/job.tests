import ./layout
import ./records
import ./fit
import ./font
import ./samples { a4_sheet, one_label_sheet }

const sample_list: Str = embed "../examples/addresses.csv"
const sample_layout: Str = embed "../examples/address-layout.json"

type FileIndex = Int where 0 <= it <= 2
type Side = Int where 5 <= it <= 200

// Everything that the print command does between reading its files and saving the first page.
fn first_page(list: Str, wanted: Str, measurements: Str) -> Text? {
  paper = sheet.parse(measurements)
  quantity = merge.Quantity { column: "Copies" }
  outcomes = merge.merge(records.parse(list), layout.parse(wanted), paper.shape, quantity)
  run = Job(paper, correction.unchanged, outcomes, [])
  if run.page_count() > 0 { run.draw(0, :page) } else { none }
}

// Changes one byte, or cuts the text off there.
fn damaged(text: Str, position: u16, new_byte: u8?) -> Text {
  var bytes = copy text.bytes
  at = Int(position) % bytes.size
  if new_byte is some(byte) { bytes[at] = byte } else { bytes.truncate(at) }
  bytes.utf8_lossy()
}

test "the samples make a page" {
  expect first_page(sample_list, sample_layout, a4_sheet)?.contains("Ann Lee") == true
}

test "a damaged file is refused or printed, and never crashes the program" (
  file: FileIndex,
  position: u16,
  new_byte: u8?,
) {
  var files: List<Text> = [sample_list, sample_layout, a4_sheet]
  files[file] = damaged(files[file], position, new_byte)
  _ = first_page(files[0], files[1], files[2]) catch _ { none }
}

test "text that fills a label that fills the page isn't taken to be off the page" (
  side: Side,
  align: fit.Align,
) {
  measurements = one_label_sheet("{side}.001", "{side}.001")
  wanted =
    `{"lines": ["Ab"], "largest_size": 500, "size_step": 0.1, "padding_mm": 0, "align": "WAY"}`
  expect first_page("Copies\n1", wanted.replace("WAY", align.name), measurements) is not none
}

// Four labels, whose centers are at x = 25 and 75, and y = 30 and 90. The page isn't square, so
// that its two sides can't be mixed up.
const four_labels = `
  {"page": {"width": 100, "height": 120}, "columns": 2, "rows": 2,
  "label": {"shape": "rectangle", "width": 50, "height": 60}, "left_margin": 0, "top_margin": 0}
  `

// At 72 points, 1,000 font units are an inch. So the box around both lines runs from 12.7 mm left
// of the label's center to 12.7 mm right of it, and from 25.4 mm above it to 25.4 mm below.
fn two_lines() -> Block {
  upper = typeset.Line { text: "i", left: -500, baseline: font.ascent - 1000 }
  lower = typeset.Line {
    text: "i",
    left: 500 - font.width("i", :regular),
    baseline: 1000 - font.descent,
  }

  Block { size: 72, paragraphs: [typeset.Paragraph { size: 72, lines: [upper, lower] }] }
}

// Prints one label after `skipped` used ones, on a page that's moved by these micrometers.
fn moved(right: Int, down: Int, skipped: Size) -> Job {
  aim = Correction { ..correction.unchanged, to: Point { x: right, y: down } }
  Job(sheet.parse(four_labels), aim, [:labels(two_lines(), 1)], List.filled(skipped, true))
}

test "text may be moved up to each edge of the page, and not past it" {
  earlier = each(0, 2)
  (right, down, position) = each((-12_300, 0, 1), (12_300, 0, 2), (0, -4600, 1), (0, 4600, 4))
  skipped = 4 * earlier + position - 1
  expect moved(right, down, skipped) succeeds
  expect moved(right + right.sign(), down + down.sign(), skipped) fails found
    and found is OffThePage(place)
    and place == OffThePage { sheet: earlier + 1, position }
}

test "text that's turned off the page is refused, if it's at a position that's printed" {
  // A turn of 0.1 around the top left corner takes the bottom right label's corner 3.6 mm too low.
  aim = Correction { ..correction.unchanged, angle: 0.1 }
  paper = sheet.parse(four_labels)
  expect Job(paper, aim, [:labels(two_lines(), 3)], []) succeeds
  expect Job(paper, aim, [:labels(two_lines(), 4)], []) fails OffThePage { sheet: 1, position: 4 }
}

test "small print may be moved up to the edge of the page by its own box" {
  // At 36 points, the box ends 12.7 mm right of the center, and 12.7 mm below a middle 12.7 mm
  // down.
  line = typeset.Line {
    text: "i",
    left: 1000 - font.width("i", :regular),
    baseline: 1000 - font.descent,
  }

  small = typeset.Paragraph { size: 36, middle: 360_000, lines: [line] }
  outcomes: List<Outcome> = [:labels(Block { size: 72, paragraphs: [small] }, 4)]
  (right, down, pages) = each((12_300, 4600, 1), (12_301, 0, 0), (0, 4601, 0))
  aim = Correction { ..correction.unchanged, to: Point { x: right, y: down } }
  expect (Job(sheet.parse(four_labels), aim, outcomes, []).page_count() catch _ { 0 }) == pages
}

test "bold text reaches the edge of the page by its own width" {
  line = typeset.Line { text: "iii", left: 500 - font.width("iii", :bold), baseline: 0 }
  block = Block {
    size: 72,
    paragraphs: [typeset.Paragraph { size: 72, weight: :bold, lines: [line] }],
  }

  (right, pages) = each((12_300, 1), (12_301, 0))
  aim = Correction { ..correction.unchanged, to: Point { x: right, y: 0 } }
  expect (Job(sheet.parse(four_labels), aim, [:labels(block, 2)], []).page_count() catch _ { 0 })
    == pages
}

test "each numbered label is kept on the page by its own box" {
  small = Block {
    size: 6,
    paragraphs: [typeset.Paragraph { size: 6, lines: two_lines().paragraphs[0].lines }],
  }

  aim = Correction { ..correction.unchanged, to: Point { x: 12_301, y: 0 } }
  paper = sheet.parse(four_labels)
  expect Job(paper, aim, [:numbered([two_lines(), small])], []) succeeds
  expect Job(paper, aim, [:numbered([small, two_lines()])], []) fails OffThePage {
    sheet: 1,
    position: 2,
  }
}
