// The mailing list: a CSV file whose first row names its columns.
import csv
import unicode
import ./characters { is_line_break }

// `row` is the number that a spreadsheet shows beside the record.
pub data Record { row: Size, cells: List<Text> }

// Names the record in a message, by its row and the start of its first cell.
pub fn Record.description(self) -> Text {
  name = unicode.words(@cells.first() else "").join(" ")
  if name.is_empty() { "row {@row}" } else { "row {@row} ({unicode.truncate(name, 30)})" }
}

pub data Table { columns: List<Text>, records: List<Record> }

pub type Error =
  | no_header
  | ditto_mark(line: Int)
  | no_column(Text, known: List<Text>)
  | two_columns(Text)

Error is Shown {
  fn text(self) -> Text {
    match self {
      :no_header => "the list is empty, and its first row has to name the columns"
      :ditto_mark(line) => {
        "the quote that opens a cell on line {line} may be a ditto mark, which would join rows. "
          + "Write out what it stands for"
      }
      :no_column(name, known) => "the list has no column \"{name}\", only {known.join(", ")}"
      :two_columns(name) => "the list has more than one column \"{name}\""
    }
  }
}

const separators: List<csv.Separator> = [',', ';', '\t']

// Only the header is asked, since addresses are full of commas. A heading may have some too, so the
// separator is the one that finds the most of the needed columns, and then the most columns of any
// kind. A tie goes to the comma.
fn separator_of(text: Str, needed: [Text]) -> csv.Separator {
  separators.max_by(separator => {
    keys = header(text, separator).map(column => unicode.name_key(column))
    (needed.count(name => keys.has(unicode.name_key(name))), keys.size)
  }) else panic("there are separators")
}

// It's empty if the header can't be read with that separator.
fn header(text: Str, separator: csv.Separator) -> List<Text> {
  var reader = csv.reader(text, separator)
  _ = reader.next() catch _ { return [] }
  reader.row
}

// Two ditto marks in a column are valid CSV for one cell, which has all that's between them. So it
// begins with what ends the first mark's cell, and ends with what begins the second's. One with a
// line break at both ends is more likely to be an address.
fn looks_like_ditto_marks(cell: Str, separator: csv.Separator) -> Bool {
  divider = Char(separator)
  var rest = unicode.trim_where(
    cell,
    each => each.is_space() and each != divider and not is_line_break(each),
  )
  first = rest.next_char() else return false
  last = rest.next_back() else return false
  [first, last].all(end => end == divider or is_line_break(end))
    and [first, last].has(divider)
    and cell.char_list().any(is_line_break)
}

// Moves the reader on to its next row, and returns false if there are no more.
fn next_row(edit reader: csv.Reader, separator: csv.Separator) -> Bool {
  if not reader.next() { return false }
  if reader.row.find_where(cell => looks_like_ditto_marks(cell, separator)) is some(at) {
    fail Error.ditto_mark(reader.line + reader.row[..at].sum(cell => cell.count("\n")))
  }

  true
}

// `needed` names the columns that the list should have, which help to tell its separator.
// A row with nothing in it isn't a record. Spreadsheets leave those at the end of a list.
pub fn parse(text: Str, needed: [Text] = []) -> Table {
  separator = separator_of(text, needed)
  var reader = csv.reader(text, separator), records = List<Record>()
  if not next_row(edit reader, separator) { fail Error.no_header }
  columns = copy reader.row
  while next_row(edit reader, separator) {
    if reader.row.all(cell => unicode.trim(cell).is_empty()) { continue }
    records.push(Record { row: reader.row_number, cells: reader.row })
  }

  Table { columns, records }
}

pub fn Table.has_column(self, name: Str) -> Bool {
  @columns.any(column => unicode.name_key(column) == unicode.name_key(name))
}

// Finds a column by its name, whatever its case and the spaces around it.
pub fn Table.column(self, name: Str) -> Size {
  claim if succeeds { result < @columns.size }

  key = unicode.name_key(name)
  keys = @columns.map(column => unicode.name_key(column))
  if keys.count(each => each == key) > 1 { fail Error.two_columns(name) }
  keys.find(key) else fail Error.no_column(name, @columns)
}
