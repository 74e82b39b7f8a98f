// Records that can't be printed, and runs that ask for too many labels.
import server/scenarios { CommandResult, read_file, run_command, write_file }
import ../main { labels_on, print_list, refusal, texts_on, with_files }
import ../samples { a4_sheet }

test "every record that won't fit is reported, and the rest are printed only on request"
    with scenarios {
  wide = "W".repeat(20)
  with_files("Name\nAnn\n{wide}\nBo\n東京", () => {
    problems = """
      labels: row 3 ({wide}): "{wide}" is too wide even at 6 pt
      labels: row 5 (東京): there's no lettering for "東" (U+6771)
      labels: 2 records can't be printed,
      """
    expect run_command(print_list) == CommandResult {
      exit_code: 1,
      stderr: "{problems} so no pages were written. --skip-problems prints the rest\n",
    }

    expect read_file("out/page-001.svg") is none

    skipping = run_command("{print_list} --skip-problems")
    expect (skipping.exit_code, skipping.stderr)
      == (1, "{problems} and the pages have only the rest\n")
    expect labels_on("page-001") == ["30 20: Ann", "70 20: Bo"]
  })
}

test "each kind of problem is reported by its row, and even one gives exit code 1" with scenarios {
  (row, report) = each(
    ("Bo,1,1", "row 3 (Bo): it has 3 cells, but the header has 2"),
    ("Bo,two", `row 3 (Bo): "two" isn't a number of labels from 0 to 1,000,000`),
    (",1", "row 3: its label would be blank"),
    (
      "\"" + "B\n".repeat(11) + "\",1",
      "row 3 (B B B B B B B B B B B): the text doesn't fit even at 6 pt",
    ),
  )
  with_files("Name,N\nAnn,1\n{row}\nCy,1", () => {
    result = run_command("{print_list} --copies-column N --skip-problems")
    expect result.exit_code == 1
    expect result.stderr
      == "labels: {report}\nlabels: 1 record can't be printed, and the pages have only the rest\n"
    expect labels_on("page-001") == ["30 20: Ann", "70 20: Cy"]
  })
}

test "a run of no labels has no problems, and writes no page" with scenarios {
  with_files("Name\nAnn\n東京\n", sheet: a4_sheet, () => {
    expect run_command("{print_list} --copies 0")
      == CommandResult { stdout: "There are no labels to print.\n" }
    expect read_file("out/page-001.svg") is none
  })
}

fn too_many(total: Str) -> CommandResult {
  refusal(
    "the run asks for {total} labels, and the limit is 1,000,000. Check --copies and --copies-column"
  )
}

test "a record that can't be printed still counts toward the limit, but a bad count doesn't"
    with scenarios {
  with_files("Name,N\nПётр,999999\nAnn,\nBob,two\nCy,5,extra\n", () => {
    command = "{print_list} --copies-column N --skip-problems"
    expect run_command("{command} --copies 2") == too_many("1,000,001")
    expect read_file("out/page-001.svg") is none

    result = run_command(command)
    expect result.exit_code == 1 and result.stderr.contains("3 records can't be printed")
    expect texts_on("page-001") == ["Ann"]
  })
}

// A row of the list, and how many labels it asks for if --copies is 3.
table Row       | written: Str  | asked: Int {
  own_count     | "Ann, 2"      | 2
  usual_count   | "Ann,"        | 3
  no_labels     | "Ann,0"       | 0
  blank         | ",5"          | 5
  no_lettering  | "東京,70000"  | 70_000
  bad_count     | "Ann,two"     | 0
  huge_count    | "Ann,1000001" | 0
  too_few_cells | "Ann"         | 0
  extra_cell    | "Ann,4,x"     | 0
}

type Rows = List<Row> where it.size <= 8
type Excess = Int where -2 <= it <= 2

test "a run is refused just when it asks for over a million labels, and then changes nothing" (
  rows: Rows,
  excess: Excess,
  skips_problems: Bool,
) with scenarios {
  // The last two records bring the total near the limit. They can't be printed, which keeps it
  // quick.
  total = 1_000_000 + excess
  rest = total - rows.sum(row => row.asked) - 1000
  list = "Name,N\n" + rows.map(row => "{row.written}\n").join("") + "Ω,1000\nΩ,{rest}"
  with_files(list, () => {
    write_file("earlier", "Name\nBo")
    expect run_command("print earlier --layout layout --sheet sheet --out out").exit_code == 0

    skip = if skips_problems { " --skip-problems" } else { "" }
    result = run_command("{print_list} --copies-column N --copies 3 --replace{skip}")
    if excess > 0 {
      expect result == too_many(total.with_commas())
      expect texts_on("page-001") == ["Bo"] and read_file("out/page-002.svg") is none
    } else {
      expect result.exit_code == 1
    }
  })
}
