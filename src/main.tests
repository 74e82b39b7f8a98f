// Sets up runs of the real main on a simulated machine, and reads back what they saved. The tests
// in commands/ use these helpers, and have a file for each subject.
import server/scenarios { CommandResult, read_file, run_command, write_file }
import ./page_reader { DrawnPage, read_page }

// Six labels in two columns, whose centers are at x = 30 and 70, and y = 20, 50 and 80.
pub const small_sheet = `
  {"page": {"width": 100, "height": 100}, "columns": 2, "rows": 3,
  "label": {"shape": "rectangle", "width": 40, "height": 30}, "left_margin": 10, "top_margin": 5}
  `

pub const print_list = "print list --layout layout --sheet sheet --out out"

// Runs the scene on a machine that has the three files that `print_list` names.
pub fn with_files(
  list: Str = "Name\nAnn",
  layout: Str = `{"lines": ["{Name}"]}`,
  sheet: Str = small_sheet,
  scene: fn(),
) {
  files = [("list", list), ("sheet", sheet), ("layout", layout)]
  scenarios.run(main, autostart: false, files: files.map(x => (x.0, x.1.bytes)), scene)
}

pub fn refusal(message: Str) -> CommandResult {
  CommandResult { exit_code: 2, stderr: "labels: {message}\n" }
}

// Reads back a page that `print` saved, such as "page-001".
pub fn saved_page(name: Str) -> DrawnPage {
  read_page(read_file("out/{name}.svg") else panic("the page was written"))
}

// The text of each label on a page, as in "Ann/Ely" for a label with two lines.
pub fn texts_on(page: Str) -> List<Text> { saved_page(page).letterings.map(label => label.text()) }

// The same with each label's center, as in "30 20: Ann/Ely".
pub fn labels_on(page: Str) -> List<Text> {
  saved_page(page).letterings.map(label => "{label.center}: {label.text()}")
}

// The lines of each label on a page, with the size and the pen that they're drawn in.
pub fn styles_on(page: Str) -> List<List<Text>> {
  saved_page(page).letterings.map(label => {
    label.lines.map(line => "{line.size.to_fixed(2)} pt, pen {line.pen}: {line.text}")
  })
}

test "a mistake in the input says where it is" with scenarios {
  with_files("Town\nEly", () => {
    expect run_command(print_list) == refusal("the list has no column \"Name\", only Town")
    expect run_command("{print_list} --used 7")
      == refusal("--used: 7 isn't on the sheet, which has 1 to 6")
    write_file("list", [0xe9])
    expect run_command(print_list) == refusal("list: it isn't UTF-8 text. Save it again as UTF-8")
    write_file("layout", "\u{feff}" + `{"lines": []}`)
    expect run_command(print_list) == refusal(`layout: "lines": needs at least one line`)
    write_file("sheet", small_sheet.replace("40", "50"))
    expect run_command(print_list)
      == refusal("sheet: the columns run off the right edge of the page")
  })
}
