// How a list is read: its separator, its quotes and its ditto marks.
import server/scenarios { CommandResult, read_file, run_command }
import ../main { labels_on, print_list, refusal, with_files }

test "a list with semicolons or tabs may have commas in its headings" with scenarios {
  separator = each(";", "\t")
  with_files("Name{separator}Town, County, Postcode\nAnn{separator}Ely, Cambs, CB7", () => {
    expect run_command(print_list).stderr == ""
    expect labels_on("page-001") == ["30 20: Ann"]
  })
}

table Separator | mark: Str {
  comma         | ","
  semicolon     | ";"
  tab           | "\t"
}

// Like a spreadsheet, this quotes a cell only if it has the list's own separator.
fn Separator.row(self, cells: [Text]) -> Text {
  cells.map(cell => if cell.contains(@mark) { "\"{cell}\"" } else { copy cell }).join(@mark)
}

type Marks = List<Separator> where it.size <= 4
type Column = Int where 0 <= it <= 2

test "a list is read by its own separator, whatever others its headings have" (
  separator: Separator,
  marks: [Marks; 3],
  column: Column,
) with scenarios {
  headings = List.filled_by(3, at => "H{at}" + marks[at].map(other => "{other.mark}x").join(""))
  list = "{separator.row(headings)}\n{separator.row(["R0", "R1", "R2"])}"
  field = headings[column].replace("\t", `\t`)
  with_files(list, `{"lines": ["{FIELD}"]}`.replace("FIELD", field), () => {
    expect run_command(print_list).stderr == ""
    expect labels_on("page-001") == ["30 20: R{column}"]
  })
}

fn ditto_refusal(line: Int) -> CommandResult {
  refusal(
    "list: the quote that opens a cell on line {line} may be a ditto mark, which would join rows. "
      + "Write out what it stands for"
  )
}

test "two ditto marks refuse the list, even when problems may be skipped" with scenarios {
  list = each(
    "Name,Town\nAnn,Ely\nBob,\"\nCy,\"\nDee,York\n",
    "Name;County;Town\r\nAnn;Cambs;Ely\r\nBob;\";Soham\r\nCy;\";March\r\n",
  )
  with_files(list, () => {
    expect run_command(print_list + each("", " --skip-problems")) == ditto_refusal(3)
    expect read_file("out/page-001.svg") is none
  })
}

test "other cells with line breaks, separators or quotes are printed" with scenarios {
  list = "Name,Town\nAnn,\"\n4 Mill Lane,\nEly\n\"\nBob,\"2 High St,\nSoham,\"\n"
    + "Cy,\"\"\"\"\nDee,\", York,\"\n"
  with_files(list, `{"lines": ["{Name}", "{Town}"]}`, () => {
    expect run_command(print_list).exit_code == 0
    expect labels_on("page-001") == [
      "30 20: Ann/4 Mill Lane,/Ely",
      "70 20: Bob/2 High St,/Soham,",
      "30 50: Cy/&quot;",
      "70 50: Dee/, York,",
    ]
  })
}
