// The layout's lines, such as "{Town} {Postcode}", and how a record's cells are merged into them.
import unicode

const no_break_space = '\u{a0}'

// A field holds the index of its column.
type Piece = words(Text) | field(Size)

pub type Template { lines: List<List<Piece>> }

pub data StrayBrace { line: Text }

StrayBrace is Shown {
  fn text(self) -> Text {
    "\"{@line}\" has a brace that isn't around a column's name. To print one, write it twice"
  }
}

pub fn parse<E>(lines: [Text], find_column: fn(Str) -> Size fails E) -> Template {
  Template { lines: lines.flat_map(line => split_at_breaks(parse_line(line, find_column))) }
}

// The names of the columns that the lines' fields ask for.
pub fn column_names(lines: [Text]) -> List<Text> {
  var names = List<Text>()
  _ = parse(lines, name => {
    names.push(name)
    names.size - 1
  })

  names
}

// Each line of the label is closed up by itself. The fields have been read by now, since a column's
// name may have a line break in it.
fn split_at_breaks(pieces: [Piece]) -> List<List<Piece>> {
  var lines: List<List<Piece>> = [[]]
  for piece in pieces {
    match piece {
      :field(_) => lines[lines.size - 1].push(piece)
      :words(words) => for at, each in unicode.split_where(words, is_line_break) {
        if at > 0 { lines.push([]) }
        lines[lines.size - 1].push(:words(each))
      }
    }
  }

  lines
}

fn parse_line<E>(line: Str, find_column: fn(Str) -> Size fails E) -> List<Piece> {
  var pieces = List<Piece>(), rest = line
  while rest.find_in(ascii_set(`{}`)) is some(at) {
    pieces.push(:words(rest[..at]))
    rest = rest[at..]
    if rest.starts_with(`{{`) or rest.starts_with(`}}`) {
      pieces.push(:words(rest[..1]))
      rest = rest[2..]
    } else {
      inside = rest.strip_prefix(`{`) else fail StrayBrace { line }
      (name, some(after)) = inside.cut('}') else fail StrayBrace { line }
      if name.is_blank() or name.has('{') { fail StrayBrace { line } }
      pieces.push(:field(find_column(name)))
      rest = after
    }
  }

  pieces.push(:words(rest))
  pieces
}

// Returns the label's lines, none of which is empty. A line break in a cell starts a new one.
pub fn Template.merge(self, cells: [Text]) -> List<Text> {
  claim every line in result { not line.is_empty() }

  merged = @lines.filter_map(pieces => merge_line(pieces, cells)).join("\n")
  unicode.split_where(merged, is_line_break)
    .map(line => tidy(line))
    .filter(line => not line.is_empty())
}

// It's none if the line has fields and they're all empty, so that "Attn:" isn't left on its own.
fn merge_line(pieces: [Piece], cells: [Text]) -> Text? {
  var line = "", has_field = false, has_value = false
  for piece in pieces {
    match piece {
      :words(words) => line.add(words)
      :field(column) => {
        has_field = true
        has_value = has_value or not tidy(cells[column]).is_empty()
        line.add(unicode.trim(cells[column]))
      }
    }
  }

  if has_field and not has_value { none } else { line }
}

// Word processors and databases write a line break in a cell in all of these ways.
pub fn is_line_break(character: Char) -> Bool {
  character is '\n'..='\r' | '\u{85}' | '\u{2028}' | '\u{2029}'
}

// Leaves one space between words, drops invisible characters such as a soft hyphen, and joins each
// accent to its letter. None of that changes how the text reads.
fn tidy(line: Str) -> Text {
  var plain = ""
  for character in line.chars {
    if character is '\u{a0}' | '\u{2007}' | '\u{202f}' {
      plain.push_char(no_break_space)
    } else if character.is_space() {
      plain.push(' ')
    } else if not unicode.is_default_ignorable(character) {
      plain.push_char(character)
    }
  }

  words = plain.words().map(word => unicode.trim(word)).filter(word => not word.is_empty())
  unicode.nfc(words.join(" "))
}
