test "records keep their spreadsheet rows, and empty rows aren't records" {
  list = parse("\u{feff}Name,Street\r\nAnn,\"Flat 2\n1 High St\"\r\n\r\n, \r\nBo,\r\n")
  expect list.columns == ["Name", "Street"]
  expect list.records == [
    Record { row: 2, cells: ["Ann", "Flat 2\n1 High St"] },
    Record { row: 5, cells: ["Bo", ""] },
  ]
}

test "the header decides the separator" {
  separator = each(";", "\t")
  expect parse("Name{separator}Town\nLee, Ann, Dr{separator}Ely").records[0].cells
    == ["Lee, Ann, Dr", "Ely"]
  expect parse("Name\nAnn{separator}Bo\nCy{separator}Di").records[0].cells.size == 1
  expect parse("\"Name\"{separator}\"Town\"").columns == ["Name", "Town"]
}

test "the needed columns decide the separator, even if one of them is misspelled" {
  list = "Name;Town, County, Postcode\nAnn;Ely"
  expect parse(list, [" name", "Twon"]).columns == ["Name", "Town, County, Postcode"]
  expect parse("Last, First\nLee, Ann", ["Last, First"]).records[0].cells == ["Lee, Ann"]
  expect parse("Last, First\nLee, Ann", ["Last"]).records[0].cells == ["Lee", " Ann"]
}

test "a column is found by a loose spelling, but only if there's just one" {
  list = parse("Name, Post Code ,Note,note,,")
  expect list.column("post code") == 1
  expect list.column("Note") fails :two_columns("Note")
  expect list.column("Town") fails :no_column("Town", _)
}

test "a file that isn't a list is refused" {
  expect parse("") fails Error.no_header
  expect parse("Name\n\"Ann") fails csv.ParseError { kind: :unclosed_quote, .. }
}

test "a quote in an unquoted cell, or a lone CR, refuses the list" {
  expect parse("Name\nAnn \"Nan\" Lee") fails csv.ParseError { kind: :bare_quote, line: 2 }
  expect parse("Name\nAnn\rBo") fails csv.ParseError { kind: :bare_cr, line: 2 }
}

fn quoted(cell: Str) -> Text { "\"" + cell.replace("\"", "\"\"") + "\"" }

test "every row that has something in it is read whole, in order" (rows: List<[Text; 3]>) {
  separator = each(",", ";", "\t")
  var text = ["A", "B", "C"].join(separator), rows_added = 0, expected = List<Record>()
  for cells in rows {
    row = "\r\n" + cells.map(cell => quoted(cell)).join(separator)
    if cells.any(cell => looks_like_ditto_marks(cell, separator[0])) {
      expect parse(text + row) fails Error.ditto_mark(_)
      continue
    }

    text.add(row)
    rows_added += 1
    if cells.any(cell => cell.char_list().any(character => not character.is_space())) {
      expected.push(Record { row: rows_added + 1, cells: copy cells[..] })
    }
  }

  expect parse(text).records == expected
}

// What the user is told, or nothing if the list is read.
fn complaint(text: Str) -> Text {
  _ = parse(text) catch problem { return "{problem}" }
  ""
}

fn expect_ditto_on(line: Int, text: Str) {
  expect complaint(text).contains("line {line} may be a ditto mark")
}

type Column = Int where 0 <= it <= 2

test "no record is lost to ditto marks in a column, however many there are" (
  has_mark: List<Bool>,
  column: Column,
) {
  separator = each(",", ";", "\t")
  var lines: List<Text> = [["A", "B", "C"].join(separator)]
  for is_marked in has_mark {
    cells = List.filled_by(3, at => if is_marked and at == column { "\"" } else { "x" })
    lines.push(cells.join(separator))
  }

  text = lines.join(each("\n", "\r\n"))
  match has_mark.count(is_marked => is_marked) {
    0 => { expect parse(text).records.size == has_mark.size }
    1 => {
      expect parse(text) fails csv.ParseError { kind: :unclosed_quote, .. }
    }
    else => expect_ditto_on(2 + (has_mark.find(true) else panic("there's a mark")), text)
  }
}

// What a cell can be made of. Whichever of the first three is the list's separator is only that.
table Piece      | written: Str | is_break: Bool | is_space: Bool {
  comma          | ","          | false          | false
  semicolon      | ";"          | false          | false
  tab            | "\t"         | false          | true
  lf             | "\n"         | true           | false
  cr_lf          | "\r\n"       | true           | false
  vertical_tab   | "\u{b}"      | true           | false
  space          | " "          | false          | true
  no_break_space | "\u{a0}"     | false          | true
  letter         | "é"          | false          | false
}

fn is_refused(cell: [Piece], separator: Piece) -> Bool {
  marks = cell.filter(piece => piece == separator or not piece.is_space)
  if not marks.any(piece => piece.is_break) { return false }
  ends = [marks[0], marks[marks.size - 1]]
  ends.all(end => end == separator or end.is_break) and ends.has(separator)
}

type Cell = List<Piece> where it.size <= 5

test "a list is refused at the first cell that looks like two ditto marks, and for no other" (
  rows: List<[Cell; 2]>,
  blank_lines: Column,
) {
  separator = each(Piece.comma, Piece.semicolon, Piece.tab)
  var text = "", first_line: Int? = none, expected = List<List<Text>>()
  for cells in rows {
    text.add("\n".repeat(blank_lines))
    var row = List<Text>()
    for cell in cells {
      if first_line is none and is_refused(cell, separator) { first_line = text.count("\n") + 1 }
      written = cell.map(piece => piece.written).join("")
      text.add(quoted(written) + separator.written)
      row.push(written)
    }

    text.add("end\r\n")
    expected.push(row + ["end"])
  }

  if first_line is some(line) {
    expect_ditto_on(line, text)
  } else if not rows.is_empty() {
    list = parse(text)
    expect [list.columns] + list.records.map(record => copy record.cells) == expected
  }
}

test "ditto marks are found in a row that has nothing else in it" {
  expect_ditto_on(3, "A\tB\nx\tx\n\t\"\n\t\"\nx\tx")
}
