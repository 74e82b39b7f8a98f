test "records keep their spreadsheet rows, and empty rows aren't records" {
  list = parse("\u{feff}Name,Street\r\nAnn,\"Flat 2\n1 High St\"\r\n\r\n, \r\nBo,\r\n")
  expect list.columns == ["Name", "Street"]
  expect list.records == [
    Record { row: 2, cells: ["Ann", "Flat 2\n1 High St"] },
    Record { row: 5, cells: ["Bo", ""] },
  ]
}

test "the header decides the separator" {
  separator = each(";", "\t")
  expect parse("Name{separator}Town\nLee, Ann, Dr{separator}Ely").records[0].cells
    == ["Lee, Ann, Dr", "Ely"]
  expect parse("Name\nAnn{separator}Bo\nCy{separator}Di").records[0].cells.size == 1
  expect parse("\"Name\"{separator}\"Town\"").columns == ["Name", "Town"]
}

test "the needed columns decide the separator, even if one of them is misspelled" {
  list = "Name;Town, County, Postcode\nAnn;Ely"
  expect parse(list, [" name", "Twon"]).columns == ["Name", "Town, County, Postcode"]
  expect parse("Last, First\nLee, Ann", ["Last, First"]).records[0].cells == ["Lee, Ann"]
  expect parse("Last, First\nLee, Ann", ["Last"]).records[0].cells == ["Lee", " Ann"]
}

test "a column is found by a loose spelling, but only if there's just one" {
  list = parse("Name, Post Code ,Note,note,,")
  expect list.column("post code") == 1
  expect list.column("Note") fails :two_columns("Note")
  expect list.column("Town") fails :no_column("Town", _)
}

test "a file that isn't a list is refused" {
  expect parse("") fails Error.no_header
  expect parse("Name\n\"Ann") fails csv.ParseError { kind: :unclosed_quote, .. }
}

fn quoted(cell: Str) -> Text { "\"" + cell.replace("\"", "\"\"") + "\"" }

test "every row that has something in it is read whole, in order" (rows: List<[Text; 3]>) {
  separator = each(",", ";", "\t")
  var text = ["A", "B", "C"].join(separator), expected = List<Record>()
  for at, cells in rows {
    text.add("\r\n" + cells.map(cell => quoted(cell)).join(separator))
    if cells.any(cell => cell.char_list().any(character => not character.is_space())) {
      expected.push(Record { row: at + 2, cells: copy cells[..] })
    }
  }

  expect parse(text).records == expected
}
