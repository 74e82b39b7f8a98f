// The size and the weight that each line is printed in.
import server/scenarios { CommandResult, run_command, write_file }
import ../font
import ../main { print_list, saved_page, styles_on, texts_on, with_files }
import ../samples { a4_sheet, address_layout, one_label_sheet, round_sheet }

const poster_sheet = one_label_sheet("200", "100")

// Prints the list with those settings, and reads its label's size off the page, in tenths of a
// point. It's none if the record is reported.
fn printed_size(settings: Str) -> Int? {
  write_file("layout", `{"lines": ["{Name}"]` + settings + `}`)
  exit_code = run_command("{print_list} --replace").exit_code
  if exit_code == 1 { return none }
  expect exit_code == 0

  (saved_page("page-001").letterings[0].size * 10.0).round().to_int()
}

test "the label is printed at one of the layout's own sizes" with scenarios {
  with_files("Name\nI", sheet: poster_sheet, () => {
    expect printed_size("") == 120
    expect printed_size(`, "largest_size": 31.7`) == 317

    // The 96 mm inside the padding hold a line of 226.77 points.
    expect printed_size(`, "largest_size": 300`) == 2265
    expect printed_size(`, "largest_size": 300, "size_step": 0.1`) == 2267
    expect printed_size(`, "largest_size": 300, "size_step": 25`) == 2250
    expect printed_size(`, "largest_size": 300, "size_step": 50, "smallest_size": 210`) == 2100
    expect printed_size(`, "largest_size": 300, "smallest_size": 227`) is none

    // These 2 mm hold one of 4.72 points.
    expect printed_size(`, "padding_mm": 49`) is none
    expect printed_size(`, "padding_mm": 49, "smallest_size": 1`) == 45
  })
}

type SizeTenths = Int where 10 <= it <= 3000
type StepTenths = Int where 1 <= it <= 400
type Padding = Int where 0 <= it <= 49
type Letters = Int where 1 <= it <= 30

fn in_points(tenths: Int) -> Text { "{tenths / 10}.{tenths % 10}" }

test "the size on the page is the largest that the layout allows and that fits" (
  ends: [SizeTenths; 2],
  step: StepTenths,
  padding: Padding,
  letters: Letters,
) with scenarios {
  (smallest, largest) = (min(ends[0], ends[1]), max(ends[0], ends[1]))
  word = "n".repeat(letters)

  // A size of n tenths of a point makes a font unit n * 25.4 / 720,000 mm long.
  var expected: Int? = none
  for size in smallest..=largest {
    is_allowed = size == smallest or (largest - size) % step == 0
    fits = font.width(word, :regular) * size * 254 <= (200 - 2 * padding) * 7_200_000
      and 1200 * size * 254 <= (100 - 2 * padding) * 7_200_000
    if is_allowed and fits { expected = size }
  }

  settings = `, "smallest_size": LOW, "largest_size": HIGH, "size_step": STEP, "padding_mm": PAD`
    .replace("LOW", in_points(smallest))
    .replace("HIGH", in_points(largest))
    .replace("STEP", in_points(step))
    .replace("PAD", "{padding}")
  with_files("Name\n{word}", sheet: poster_sheet, () => {
    expect printed_size(settings) == expected
  })
}

test "a jar has a bold title, and two sizes of small print" with scenarios {
  list = "Preserve,Note,Made\nPlum Jam,Keep in the fridge and eat within six weeks,August 2026\n"
    + "Plum Jam,,August 2026\n"
  wanted = `
    {"lines": [{"text": "{Preserve}", "bold": true}, {"text": "{Note}", "size_percent": 55},
    {"text": "Made {Made}", "size_percent": 40, "wrap": false}],
    "largest_size": 18, "smallest_size": 8, "padding_mm": 3}
    `
  with_files(list, wanted, round_sheet, () => {
    expect run_command("{print_list} --used 1,3") == CommandResult {
      stdout: """
        page-001.svg: 2 labels at 2,4
        2 labels on 1 sheet.
        The last sheet will have 8 left. Next time, give it as --used 1-4

        """,
    }

    (title, made) = ("18.00 pt, pen 108: Plum Jam", "8.00 pt, pen 72: Made August 2026")
    expect styles_on("page-001") == [
      [
        title,
        "9.90 pt, pen 72: Keep in the fridge and eat within",
        "9.90 pt, pen 72: six weeks",
        made,
      ],
      [title, made],
    ]
  })
}

test "small print doesn't go below the smallest size to make a record fit" with scenarios {
  list = "Name,Note\nJam,\"" + "plums\n".repeat(8) + "plums\"\n"
  wanted = `{"lines": ["{Name}", {"text": "{Note}", "size_percent": 50}], "largest_size": 12, "smallest_size": 9}`
  with_files(list, wanted, a4_sheet, () => {
    result = run_command(print_list)
    expect (result.exit_code, result.stdout) == (1, "")
    expect result.stderr.contains("row 2 (Jam): the text doesn't fit even at 9 pt")
  })
}

test "small print on a jar keeps its breaks where several ways fit" with scenarios {
  list = "Preserve,Note\nPlum Jam,Keep in the fridge and eat within six weeks\n"
  wanted = `{"lines": ["{Preserve}", {"text": "{Note}", "size_percent": 90}], "largest_size": 24, "size_step": 2}`
  with_files(list, wanted, round_sheet, () => {
    expect run_command(print_list).exit_code == 0
    expect texts_on("page-001") == ["Plum Jam/Keep in the/fridge and eat/within six/weeks"]
  })
}

test "lines with settings are previewed and corrected as others are" with scenarios {
  wanted = `
    {"lines": [{"text": "{Name}", "bold": true},
    {"text": "{Town}", "size_percent": 10, "wrap": true, "bold": false}], "keep_together": []}
    `
  options = "--preview --copies 2 --used 1-20 --measured 21,19.5,22.5,20.5"
  with_files("Name,Town\nAnn,Ely\n", wanted, a4_sheet, () => {
    expect run_command("{print_list} {options}") == CommandResult {
      stdout: """
        preview-001.svg: 1 label at 21
        preview-002.svg: 1 label at 1
        2 labels on 2 sheets.
        The last sheet will have 20 left. Next time, give it as --used 1

        """,
    }

    expect styles_on(each("preview-001", "preview-002"))
      == [["12.00 pt, pen 108: Ann", "6.00 pt, pen 72: Ely"]]
  })
}

test "the word that's blamed is the widest as it's printed, in bold or not" with scenarios {
  // Only in bold is the first of these too wide for the label.
  (name, town) = ("i".repeat(90), "i".repeat(95))
  wanted =
    address_layout(`"lines": ["{Town}", {"text": "{Name}", "bold": true, "size_percent": 50}]`)
  with_files("Name,Town\n{name},{town}", wanted, a4_sheet, () => {
    expect run_command(print_list).stderr.contains(": \"{name}\" is too wide even at 7 pt")
  })
}
