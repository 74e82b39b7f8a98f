// Sets up runs of the real main on a simulated machine, and reads back what they saved. The tests
// in commands/ use these helpers, and have a file for each subject.
import server/scenarios { CommandResult, read_file, run_command, write_file }
import ./font
import ./page_reader { DrawnPage, read_page }
import ./samples { a4_sheet, address_layout, one_label_sheet, round_sheet, society, towns }

// Six labels in two columns, whose centers are at x = 30 and 70, and y = 20, 50 and 80.
pub const small_sheet = `
  {"page": {"width": 100, "height": 100}, "columns": 2, "rows": 3,
  "label": {"shape": "rectangle", "width": 40, "height": 30}, "left_margin": 10, "top_margin": 5}
  `

pub const print_list = "print list --layout layout --sheet sheet --out out"

// Runs the scene on a machine that has the three files that `print_list` names.
pub fn with_files(
  list: Str = "Name\nAnn",
  layout: Str = `{"lines": ["{Name}"]}`,
  sheet: Str = small_sheet,
  scene: fn(),
) {
  files = [("list", list), ("sheet", sheet), ("layout", layout)]
  scenarios.run(main, autostart: false, files: files.map(x => (x.0, x.1.bytes)), scene)
}

pub fn refusal(message: Str) -> CommandResult {
  CommandResult { exit_code: 2, stderr: "labels: {message}\n" }
}

// Reads back a page that `print` saved, such as "page-001".
pub fn saved_page(name: Str) -> DrawnPage {
  read_page(read_file("out/{name}.svg") else panic("the page was written"))
}

// The text of each label on a page, as in "Ann/Ely" for a label with two lines.
pub fn texts_on(page: Str) -> List<Text> { saved_page(page).letterings.map(label => label.text()) }

// The same with each label's center, as in "30 20: Ann/Ely".
pub fn labels_on(page: Str) -> List<Text> {
  saved_page(page).letterings.map(label => "{label.center}: {label.text()}")
}

// The lines of each label on a page, with the size and the pen that they're drawn in.
pub fn styles_on(page: Str) -> List<List<Text>> {
  saved_page(page).letterings.map(label => {
    label.lines.map(line => "{line.size.to_fixed(2)} pt, pen {line.pen}: {line.text}")
  })
}

test "a mistake in the input says where it is" with scenarios {
  with_files("Town\nEly", () => {
    expect run_command(print_list) == refusal("the list has no column \"Name\", only Town")
    expect run_command("{print_list} --used 7")
      == refusal("--used: 7 isn't on the sheet, which has 1 to 6")
    write_file("list", [0xe9])
    expect run_command(print_list) == refusal("list: it isn't UTF-8 text. Save it again as UTF-8")
    write_file("layout", "\u{feff}" + `{"lines": []}`)
    expect run_command(print_list) == refusal(`layout: "lines": needs at least one line`)
    write_file("sheet", small_sheet.replace("40", "50"))
    expect run_command(print_list)
      == refusal("sheet: the columns run off the right edge of the page")
  })
}

const poster_sheet = one_label_sheet("200", "100")

// Prints the list with those settings, and reads its label's size off the page, in tenths of a
// point. It's none if the record is reported.
fn printed_size(settings: Str) -> Int? {
  write_file("layout", `{"lines": ["{Name}"]` + settings + `}`)
  exit_code = run_command("{print_list} --replace").exit_code
  if exit_code == 1 { return none }
  expect exit_code == 0

  (saved_page("page-001").letterings[0].size * 10.0).round().to_int()
}

test "the label is printed at one of the layout's own sizes" with scenarios {
  with_files("Name\nI", sheet: poster_sheet, () => {
    expect printed_size("") == 120
    expect printed_size(`, "largest_size": 31.7`) == 317

    // The 96 mm inside the padding hold a line of 226.77 points.
    expect printed_size(`, "largest_size": 300`) == 2265
    expect printed_size(`, "largest_size": 300, "size_step": 0.1`) == 2267
    expect printed_size(`, "largest_size": 300, "size_step": 25`) == 2250
    expect printed_size(`, "largest_size": 300, "size_step": 50, "smallest_size": 210`) == 2100
    expect printed_size(`, "largest_size": 300, "smallest_size": 227`) is none

    // These 2 mm hold one of 4.72 points.
    expect printed_size(`, "padding_mm": 49`) is none
    expect printed_size(`, "padding_mm": 49, "smallest_size": 1`) == 45
  })
}

type SizeTenths = Int where 10 <= it <= 3000
type StepTenths = Int where 1 <= it <= 400
type Padding = Int where 0 <= it <= 49
type Letters = Int where 1 <= it <= 30

fn in_points(tenths: Int) -> Text { "{tenths / 10}.{tenths % 10}" }

test "the size on the page is the largest that the layout allows and that fits" (
  ends: [SizeTenths; 2],
  step: StepTenths,
  padding: Padding,
  letters: Letters,
) with scenarios {
  (smallest, largest) = (min(ends[0], ends[1]), max(ends[0], ends[1]))
  word = "n".repeat(letters)

  // A size of n tenths of a point makes a font unit n * 25.4 / 720,000 mm long.
  var expected: Int? = none
  for size in smallest..=largest {
    is_allowed = size == smallest or (largest - size) % step == 0
    fits = font.width(word, :regular) * size * 254 <= (200 - 2 * padding) * 7_200_000
      and 1200 * size * 254 <= (100 - 2 * padding) * 7_200_000
    if is_allowed and fits { expected = size }
  }

  settings = `, "smallest_size": LOW, "largest_size": HIGH, "size_step": STEP, "padding_mm": PAD`
    .replace("LOW", in_points(smallest))
    .replace("HIGH", in_points(largest))
    .replace("STEP", in_points(step))
    .replace("PAD", "{padding}")
  with_files("Name\n{word}", sheet: poster_sheet, () => {
    expect printed_size(settings) == expected
  })
}

test "a record whose fields are all empty still gets the layout's fixed lines" with scenarios {
  with_files("Name,Town\n,Ely", `{"lines": ["AIR MAIL", "Attn: {Name}"]}`, () => {
    expect run_command(print_list).exit_code == 0
    expect labels_on("page-001") == ["30 20: AIR MAIL"]
  })
}

const ann_lee = "Name,Street,Town,Postcode\nAnn Lee,4 Mill Lane,Royal Tunbridge Wells,TN12 5HD\n"

test "a postcode that's kept together moves to the next line whole" with scenarios {
  lines = `"lines": ["{Name}", "{Street}", "{Town} {Postcode}"]`
  with_files(ann_lee, address_layout(lines), a4_sheet, () => {
    expect run_command(print_list).exit_code == 0
    expect labels_on("page-001") == ["39 34.2: Ann Lee/4 Mill Lane/Royal Tunbridge Wells TN12/5HD"]

    write_file("layout", address_layout(lines + `, "keep_together": ["postcode"]`))
    expect run_command("{print_list} --replace") == CommandResult {
      stdout: """
        page-001.svg: 1 label at 1
        1 label on 1 sheet.
        The last sheet will have 20 left. Next time, give it as --used 1

        """,
    }

    expect labels_on("page-001") == ["39 34.2: Ann Lee/4 Mill Lane/Royal Tunbridge Wells/TN12 5HD"]
    expect read_file("out/page-001.svg")?.contains("scale(0.004586111)") == true  // 13 pt
  })
}

test "a kept cell that's too wide is quoted whole" with scenarios {
  wanted = address_layout(`"lines": ["{Name}", "c/o {Company}"], "keep_together": ["Company"]`)
  with_files("Name,Company\nAnn,Acme Ltd\nBob,{society}\n", wanted, a4_sheet, () => {
    result = run_command(print_list)
    expect (result.exit_code, result.stdout) == (1, "")
    expect result.stderr.contains("row 3 (Bob): \"{society}\" is too wide even at 7 pt")
    expect read_file("out/page-001.svg") is none
  })
}

test "keeping a column together that isn't printed is refused" with scenarios {
  wanted = `{"lines": ["{Name}", "{Town}"], "keep_together": ["Postcode"]}`
  with_files(ann_lee, wanted, a4_sheet, () => {
    expect run_command(print_list)
      == refusal(`keep_together has "Postcode", which isn't a field of the layout`)
    expect read_file("out/page-001.svg") is none
  })
}

test "a line that doesn't wrap shrinks its label, or is reported whole" with scenarios {
  list = "Name,Company\nAnn,Harper and Sons Chartered Accountants\nBob,{society}\n"
    + "Cy,\"The Royal Society for the Protection\nof Hedgerows and Verges\"\n"
  wanted = address_layout(`"lines": ["{Name}", {"text": "{Company}", "wrap": false}]`)
  with_files(list, wanted, a4_sheet, () => {
    result = run_command("{print_list} --skip-problems")
    expect result.exit_code == 1
    expect result.stdout == """
      page-001.svg: 2 labels at 1-2
      2 labels on 1 sheet.
      The last sheet will have 19 left. Next time, give it as --used 1-2

      """
    expect result.stderr.contains("row 3 (Bob): \"{society}\" is too wide even at 7 pt")
    expect labels_on("page-001") == [
      "39 34.2: Ann/Harper and Sons Chartered Accountants",
      "105 34.2: Cy/The Royal Society for the Protection/of Hedgerows and Verges",
    ]

    page = read_file("out/page-001.svg") else panic("the page was written")
    expect page.contains("(39 34.2) scale(0.003175000)")   // 9 pt
    expect page.contains("(105 34.2) scale(0.003527778)")  // 10 pt
  })
}

test "a mistake in a line's settings is refused by the setting's name" with scenarios {
  (line, problem) = each(
    (`{"wrap": false}`, `"lines[1].text"`),
    (`{"text": 5}`, `"lines[1].text"`),
    (`{"text": "x", "italic": true}`, `"lines[1].italic"`),
    (`{"text": "x", "wrap": "no"}`, `"lines[1].wrap"`),
    (`{"text": "x", "wrap": null}`, `"lines[1].wrap"`),
    (`{"text": "x", "size_percent": 9}`, `"lines[1].size_percent"`),
    (`{"text": "x", "size_percent": 101}`, `"lines[1].size_percent"`),
    (`{"text": "x", "size_percent": 50.5}`, `"lines[1].size_percent"`),
    (`{"text": "x", "size_percent": "50"}`, `"lines[1].size_percent"`),
    (`{"text": "x", "bold": 1}`, `"lines[1].bold"`),
    (`5`, `"lines[1]"`),
  )
  with_files(layout: `{"lines": ["{Name}", ` + line + `]}`, sheet: a4_sheet, () => {
    result = run_command(print_list)
    expect result.exit_code == 2 and result.stderr.starts_with("labels: layout: {problem}")
    expect read_file("out/page-001.svg") is none
  })
}

test "a mistake in keep_together is refused by the name that was written" with scenarios {
  (name, value) = each(("keep_together", `"Name"`), ("keep_together", "[1]"), ("keep", `["Name"]`))
  wanted = address_layout(`"lines": ["{Name}"], ` + "\"{name}\": {value}")
  with_files(layout: wanted, sheet: a4_sheet, () => {
    result = run_command(print_list)
    expect result.exit_code == 2 and result.stderr.starts_with("labels: layout: \"{name}")
  })
}

test "small print doesn't go below the smallest size to make a record fit" with scenarios {
  list = "Name,Note\nJam,\"" + "plums\n".repeat(8) + "plums\"\n"
  wanted = `{"lines": ["{Name}", {"text": "{Note}", "size_percent": 50}], "largest_size": 12, "smallest_size": 9}`
  with_files(list, wanted, a4_sheet, () => {
    result = run_command(print_list)
    expect (result.exit_code, result.stdout) == (1, "")
    expect result.stderr.contains("row 2 (Jam): the text doesn't fit even at 9 pt")
  })
}

test "a jar has a bold title, and two sizes of small print" with scenarios {
  list = "Preserve,Note,Made\nPlum Jam,Keep in the fridge and eat within six weeks,August 2026\n"
    + "Plum Jam,,August 2026\n"
  wanted = `
    {"lines": [{"text": "{Preserve}", "bold": true}, {"text": "{Note}", "size_percent": 55},
    {"text": "Made {Made}", "size_percent": 40, "wrap": false}],
    "largest_size": 18, "smallest_size": 8, "padding_mm": 3}
    `
  with_files(list, wanted, round_sheet, () => {
    expect run_command("{print_list} --used 1,3") == CommandResult {
      stdout: """
        page-001.svg: 2 labels at 2,4
        2 labels on 1 sheet.
        The last sheet will have 8 left. Next time, give it as --used 1-4

        """,
    }

    (title, made) = ("18.00 pt, pen 108: Plum Jam", "8.00 pt, pen 72: Made August 2026")
    expect styles_on("page-001") == [
      [
        title,
        "9.90 pt, pen 72: Keep in the fridge and eat within",
        "9.90 pt, pen 72: six weeks",
        made,
      ],
      [title, made],
    ]
  })
}

test "lines with settings are previewed and corrected as others are" with scenarios {
  wanted = `
    {"lines": [{"text": "{Name}", "bold": true},
    {"text": "{Town}", "size_percent": 10, "wrap": true, "bold": false}], "keep_together": []}
    `
  options = "--preview --copies 2 --used 1-20 --measured 21,19.5,22.5,20.5"
  with_files("Name,Town\nAnn,Ely\n", wanted, a4_sheet, () => {
    expect run_command("{print_list} {options}") == CommandResult {
      stdout: """
        preview-001.svg: 1 label at 21
        preview-002.svg: 1 label at 1
        2 labels on 2 sheets.
        The last sheet will have 20 left. Next time, give it as --used 1

        """,
    }

    expect styles_on(each("preview-001", "preview-002"))
      == [["12.00 pt, pen 108: Ann", "6.00 pt, pen 72: Ely"]]
  })
}

test "the word that's blamed is the widest as it's printed, in bold or not" with scenarios {
  // Only in bold is the first of these too wide for the label.
  (name, town) = ("i".repeat(90), "i".repeat(95))
  wanted =
    address_layout(`"lines": ["{Town}", {"text": "{Name}", "bold": true, "size_percent": 50}]`)
  with_files("Name,Town\n{name},{town}", wanted, a4_sheet, () => {
    expect run_command(print_list).stderr.contains(": \"{name}\" is too wide even at 7 pt")
  })
}

test "a label says how many its record gets, from its cell or from the option" with scenarios {
  with_files("Name,N\nAnn,02\nBo,", `{"lines": ["{Name}: {#Copies}"]}`, () => {
    expect run_command("{print_list} --copies-column N --copies 3").exit_code == 0
    expect labels_on("page-001")
      == ["30 20: Ann: 2", "70 20: Ann: 2", "30 50: Bo: 3", "70 50: Bo: 3", "30 80: Bo: 3"]
  })
}

test "a column named #copies is still that column, and helps to tell the separator" with scenarios {
  list = " #COPIES;Town, County, Postcode\nmany;Ely\n;Soham"
  with_files(list, `{"lines": ["Box", "of {#copies}"]}`, () => {
    expect run_command(print_list).exit_code == 0
    expect labels_on("page-001") == ["30 20: Box/of many", "70 20: Box"]

    write_file("list", "#copies,#Copies\n1,2")
    expect run_command(print_list) == refusal(`the list has more than one column "#copies"`)
  })
}

test "the counts can only come from a real column" with scenarios {
  with_files(() => {
    expect run_command("{print_list} --copies-column #copies")
      == refusal(`the list has no column "#copies", only Name`)
  })
}

test "each record's boxes are numbered from 1, in their line's own style" with scenarios {
  wanted = `{"lines": [{"text": "{Room}", "bold": true}, "Box {#copy} of {#copies}"]}`
  with_files("Room,Boxes\nKitchen,3\nStudy,1\n", wanted, a4_sheet, () => {
    expect run_command("{print_list} --copies-column Boxes --used 2") == CommandResult {
      stdout: """
        page-001.svg: 4 labels at 1,3-5
        4 labels on 1 sheet.
        The last sheet will have 16 left. Next time, give it as --used 1-5

        """,
    }

    expect styles_on("page-001").map(lines => lines.join("/"))
      == [
        ("Kitchen", "1 of 3"),
        ("Kitchen", "2 of 3"),
        ("Kitchen", "3 of 3"),
        ("Study", "1 of 1"),
      ].map(((room, box)) => "12.00 pt, pen 108: {room}/12.00 pt, pen 72: Box {box}")
  })
}

test "the numbers run on across used positions and sheets" with scenarios {
  wanted = `{"lines": ["{Room}", "Box {#copy} of {#copies}"]}`
  with_files("Room\nAttic\n", wanted, a4_sheet, () => {
    expect run_command("{print_list} --copies 12 --used 1-16 --used 1,3") == CommandResult {
      stdout: """
        page-001.svg: 5 labels at 17-21
        page-002.svg: 7 labels at 2,4-9
        12 labels on 2 sheets.
        The last sheet will have 12 left. Next time, give it as --used 1-9

        """,
    }

    boxes = List.filled_by(12, at => "Attic/Box {at + 1} of 12")
    expect texts_on("page-001") == boxes[..5] and texts_on("page-002") == boxes[5..]
  })
}

test "a repeated row starts again at 1, in a preview too" with scenarios {
  list = "Room,Note,Copies\nHall,Fragile,\nHall,Fragile,\nShed,Heavy,0\nLoft,,03\n"
  wanted = `{"lines": ["{Note} {#Copy}/{#COPIES}"]}`
  with_files(list, wanted, a4_sheet, () => {
    expect run_command("{print_list} --copies 2 --copies-column Copies --preview")
      == CommandResult {
        stdout: """
          preview-001.svg: 7 labels at 1-7
          7 labels on 1 sheet.
          The last sheet will have 14 left. Next time, give it as --used 1-7

          """,
      }

    expect texts_on("preview-001")
      == ["Fragile 1/2", "Fragile 2/2", "Fragile 1/2", "Fragile 2/2", "1/3", "2/3", "3/3"]
  })
}

test "a column named #copy is still that column" with scenarios {
  wanted = `{"lines": ["{#copy} of {#copies}"]}`
  with_files("Name,#copy\nAnn,Second\nBob,Ω\n", wanted, a4_sheet, () => {
    result = run_command("{print_list} --skip-problems")
    expect result.exit_code == 1 and result.stderr.contains("row 3 (Bob): there's no lettering for")
    expect result.stdout == """
      page-001.svg: 1 label at 1
      1 label on 1 sheet.
      The last sheet will have 20 left. Next time, give it as --used 1

      """
    expect texts_on("page-001") == ["Second of 1"]
  })
}

test "any other name that begins with # is a column" with scenarios {
  wanted = `{"lines": ["{Room}", "Box {#copy} of {#boxes}"]}`
  with_files("Room\nAttic\n", wanted, a4_sheet, () => {
    expect run_command(print_list) == refusal(`the list has no column "#boxes", only Room`)

    write_file("list", "Room,#boxes\nAttic,9\n")
    expect run_command(print_list).exit_code == 0
    expect texts_on("page-001") == ["Attic/Box 1 of 9"]
  })
}

test "a numbered line that's too wide is quoted with its numbers" with scenarios {
  wanted = `{"lines": [{"text": "Box {#copy} of {#copies} for {Company}", "wrap": false}], "smallest_size": 7}`
  with_files("Name,Company\nBob,{society}\n", wanted, a4_sheet, () => {
    result = run_command(print_list)
    expect (result.exit_code, result.stdout) == (1, "")
    expect result.stderr.contains(
      "row 2 (Bob): \"Box 1 of 1 for {society}\" is too wide even at 7 pt"
    )
  })
}

// At 12 points, the label has room for this word with one digit after it, and not with two.
const long_word = "W".repeat(15)

test "each numbered label has the largest size that fits its own number" with scenarios {
  wanted = `{"lines": ["{Name}{#copy}"]}`
  with_files("Name\n{long_word}", wanted, a4_sheet, () => {
    expect run_command("{print_list} --copies 10").exit_code == 0
    expect styles_on("page-001")[8..]
      == [["12.00 pt, pen 72: {long_word}9"], ["11.50 pt, pen 72: {long_word}10"]]
  })
}

test "a record gets no labels if a later one won't fit, and is reported once" with scenarios {
  list = "Name,N\nAnn,1\n{long_word},12\nCy,2"
  wanted = `{"lines": ["{Name}{#copy}"], "smallest_size": 12}`
  report = "labels: row 3 ({long_word}): \"{long_word}10\" is too wide even at 12 pt\n"
    + "labels: 1 record can't be printed,"
  with_files(list, wanted, a4_sheet, () => {
    expect run_command("{print_list} --copies-column N") == CommandResult {
      exit_code: 1,
      stderr: "{report} so no pages were written. --skip-problems prints the rest\n",
    }

    expect read_file("out/page-001.svg") is none

    skipping = run_command("{print_list} --copies-column N --skip-problems")
    expect (skipping.exit_code, skipping.stderr)
      == (1, "{report} and the pages have only the rest\n")
    expect texts_on("page-001") == ["Ann1", "Cy1", "Cy2"]
  })
}

test "small print on a jar keeps its breaks where several ways fit" with scenarios {
  list = "Preserve,Note\nPlum Jam,Keep in the fridge and eat within six weeks\n"
  wanted = `{"lines": ["{Preserve}", {"text": "{Note}", "size_percent": 90}], "largest_size": 24, "size_step": 2}`
  with_files(list, wanted, round_sheet, () => {
    expect run_command(print_list).exit_code == 0
    expect texts_on("page-001") == ["Plum Jam/Keep in the/fridge and eat/within six/weeks"]
  })
}

test "a comma isn't left beside an empty field" with scenarios {
  wanted = `{"lines": ["{Town}, {County} {Postcode}, {Country}"]}`
  with_files(towns, wanted, a4_sheet, () => {
    expect run_command(print_list) == CommandResult {
      stdout: """
        page-001.svg: 6 labels at 1-6
        6 labels on 1 sheet.
        The last sheet will have 15 left. Next time, give it as --used 1-6

        """,
    }

    expect texts_on("page-001")
      == ["Ely, Cambs CB7, UK", "Ely", "Kent", "Ely, UK", "Ely, CB7", "Ely,"]
  })
}
