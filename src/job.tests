import ./layout
import ./records
import ./fit

const sample_list: Str = embed "../examples/addresses.csv"
const sample_layout: Str = embed "../examples/address-layout.json"
const sample_sheet: Str = embed "../examples/a4-21.json"

type FileIndex = Int where 0 <= it <= 2
type Side = Int where 5 <= it <= 200

// Everything that the print command does between reading its files and saving the first page.
fn first_page(list: Str, wanted: Str, measurements: Str) -> Text? {
  paper = sheet.parse(measurements)
  quantity = merge.Quantity { column: "Copies" }
  outcomes = merge.merge(records.parse(list), layout.parse(wanted), paper.shape, quantity)
  run = Job(paper, correction.unchanged, outcomes, [])
  if run.page_count() > 0 { run.draw(0, :page) } else { none }
}

// Changes one byte, or cuts the text off there.
fn damaged(text: Str, position: u16, new_byte: u8?) -> Text {
  var bytes = copy text.bytes
  at = Int(position) % bytes.size
  if new_byte is some(byte) { bytes[at] = byte } else { bytes.truncate(at) }
  bytes.utf8_lossy()
}

test "the samples make a page" {
  expect first_page(sample_list, sample_layout, sample_sheet)?.contains("Ann Lee") == true
}

test "a damaged file is refused or printed, and never crashes the program" (
  file: FileIndex,
  position: u16,
  new_byte: u8?,
) {
  var files: List<Text> = [sample_list, sample_layout, sample_sheet]
  files[file] = damaged(files[file], position, new_byte)
  _ = first_page(files[0], files[1], files[2]) catch _ { none }
}

test "text that fills a label that fills the page isn't taken to be off the page" (
  side: Side,
  align: fit.Align,
) {
  square = `"width": SIDE.001, "height": SIDE.001`.replace("SIDE", "{side}")
  measurements = `{"page": {S}, "label": {"shape": "rectangle", S}, "columns": 1, "rows": 1, "left_margin": 0, "top_margin": 0}`
  wanted =
    `{"lines": ["Ab"], "largest_size": 500, "size_step": 0.1, "padding_mm": 0, "align": "WAY"}`
  expect first_page(
    "Copies\n1",
    wanted.replace("WAY", align.name),
    measurements.replace("S", square),
  ) is not none
}
