// The mailing list: a CSV file whose first row names its columns.
import csv
import unicode

// `row` is the number that a spreadsheet shows beside the record.
pub data Record { row: Size, cells: List<Text> }

// Names the record in a message, by its row and the start of its first cell.
pub fn Record.description(self) -> Text {
  name = unicode.words(@cells.first() else "").join(" ")
  if name.is_empty() { "row {@row}" } else { "row {@row} ({unicode.truncate(name, 30)})" }
}

pub data Table { columns: List<Text>, records: List<Record> }

pub type Error = no_header | no_column(Text, known: List<Text>) | two_columns(Text)

Error is Shown {
  fn text(self) -> Text {
    match self {
      :no_header => "the list is empty, and its first row has to name the columns"
      :no_column(name, known) => "the list has no column \"{name}\", only {known.join(", ")}"
      :two_columns(name) => "the list has more than one column \"{name}\""
    }
  }
}

// Only the header is asked, since addresses are full of commas. A tie goes to the comma.
fn separator_of(text: Str) -> csv.Separator {
  var best: csv.Separator = ','
  if header_size(text, ';') > header_size(text, best) { best = ';' }
  if header_size(text, '\t') > header_size(text, best) { best = '\t' }
  best
}

// It's 0 if the header can't be read with that separator.
fn header_size(text: Str, separator: csv.Separator) -> Size {
  var reader = csv.reader(text, separator)
  _ = reader.next() catch _ { return 0 }
  reader.row.size
}

// A row with nothing in it isn't a record. Spreadsheets leave those at the end of a list.
pub fn parse(text: Str) -> Table {
  var reader = csv.reader(text, separator_of(text)), records = List<Record>()
  if not reader.next() { fail Error.no_header }
  columns = copy reader.row
  while reader.next() {
    if reader.row.all(cell => unicode.trim(cell).is_empty()) { continue }
    records.push(Record { row: reader.row_number, cells: reader.row })
  }

  Table { columns, records }
}

// Finds a column by its name, whatever its case and the spaces around it.
pub fn Table.column(self, name: Str) -> Size {
  claim if succeeds { result < @columns.size }

  key = unicode.name_key(name)
  keys = @columns.map(column => unicode.name_key(column))
  if keys.count(each => each == key) > 1 { fail Error.two_columns(name) }
  keys.find(key) else fail Error.no_column(name, @columns)
}
