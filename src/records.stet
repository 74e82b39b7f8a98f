// The mailing list: a CSV file whose first row names its columns.
import csv
import unicode

// `row` is the number that a spreadsheet shows beside the record.
pub data Record { row: Size, cells: List<Text> }

// Names the record in a message, by its row and the start of its first cell.
pub fn Record.description(self) -> Text {
  name = unicode.words(@cells.first() else "").join(" ")
  if name.is_empty() { "row {@row}" } else { "row {@row} ({unicode.truncate(name, 30)})" }
}

pub data Table { columns: List<Text>, records: List<Record> }

pub type Error = no_header | no_column(Text, known: List<Text>) | two_columns(Text)

Error is Shown {
  fn text(self) -> Text {
    match self {
      :no_header => "the list is empty, and its first row has to name the columns"
      :no_column(name, known) => "the list has no column \"{name}\", only {known.join(", ")}"
      :two_columns(name) => "the list has more than one column \"{name}\""
    }
  }
}

const separators: List<csv.Separator> = [',', ';', '\t']

// Only the header is asked, since addresses are full of commas. A heading may have some too, so the
// separator is the one that finds the most of the needed columns, and then the most columns of any
// kind. A tie goes to the comma.
fn separator_of(text: Str, needed: [Text]) -> csv.Separator {
  separators.max_by(separator => {
    keys = header(text, separator).map(column => unicode.name_key(column))
    (needed.count(name => keys.has(unicode.name_key(name))), keys.size)
  }) else panic("there are separators")
}

// It's empty if the header can't be read with that separator.
fn header(text: Str, separator: csv.Separator) -> List<Text> {
  var reader = csv.reader(text, separator)
  _ = reader.next() catch _ { return [] }
  reader.row
}

// `needed` names the columns that the list should have, which help to tell its separator.
// A row with nothing in it isn't a record. Spreadsheets leave those at the end of a list.
pub fn parse(text: Str, needed: [Text] = []) -> Table {
  var reader = csv.reader(text, separator_of(text, needed)), records = List<Record>()
  if not reader.next() { fail Error.no_header }
  columns = copy reader.row
  while reader.next() {
    if reader.row.all(cell => unicode.trim(cell).is_empty()) { continue }
    records.push(Record { row: reader.row_number, cells: reader.row })
  }

  Table { columns, records }
}

// Finds a column by its name, whatever its case and the spaces around it.
pub fn Table.column(self, name: Str) -> Size {
  claim if succeeds { result < @columns.size }

  key = unicode.name_key(name)
  keys = @columns.map(column => unicode.name_key(column))
  if keys.count(each => each == key) > 1 { fail Error.two_columns(name) }
  keys.find(key) else fail Error.no_column(name, @columns)
}
