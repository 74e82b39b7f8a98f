// The layout's lines, such as "{Town} {Postcode}", and how a record's cells are merged into them.
import unicode
import ./layout { Layout }
import ./typeset { Passage, Style, Words }

const no_break_space = '\u{a0}'

// Which of its record's labels one is, as in box 2 of 12.
pub data Place { number: Int, copies: Int }

// What a field shows: the cell at a column's index, or a part of the label's place.
pub type Source = column(Size) | number | copies

// A field says whether its text is kept together.
type Piece = words(Text) | field(Source, is_kept: Bool)

data Line { pieces: List<Piece>, wraps: Bool, style: Style }

pub type Template { lines: List<Line> }

pub data StrayBrace { line: Text }

StrayBrace is Shown {
  fn text(self) -> Text {
    "\"{@line}\" has a brace that isn't around a column's name. To print one, write it twice"
  }
}

pub data NothingToKeep { name: Text }

NothingToKeep is Shown {
  fn text(self) -> Text {
    "keep_together has \"{@name}\", which isn't a field of the layout"
  }
}

pub fn parse<E>(wanted: Layout, find_source: fn(Str) -> Source fails E) -> Template {
  kept = wanted.keep_together.map(name => unicode.name_key(name))
  var lines = List<Line>(), fields = Set<Text>()
  for entry in wanted.lines {
    written = entry.line()
    whole = parse_line(written.text, name => {
      key = unicode.name_key(name)
      fields.add(key)
      Piece.field(find_source(name), is_kept: kept.has(key))
    })

    style = Style {
      percent: written.size_percent,
      weight: if written.bold { :bold } else { :regular },
    }

    for pieces in split_at_breaks(whole) { lines.push(Line { pieces, wraps: written.wrap, style }) }
  }

  if kept.find_where(key => not fields.has(key)) is some(at) {
    fail NothingToKeep { name: wanted.keep_together[at] }
  }

  Template { lines }
}

// The names of the columns that the lines' fields ask for, even those that they can do without.
pub fn column_names(wanted: Layout) -> List<Text> {
  var names = List<Text>()
  _ = parse(wanted, name => {
    names.push(name)
    Source.column(names.size - 1)
  })

  names
}

// Each line of the label is closed up by itself. The fields have been read by now, since a column's
// name may have a line break in it.
fn split_at_breaks(pieces: [Piece]) -> List<List<Piece>> {
  var lines: List<List<Piece>> = [[]]
  for piece in pieces {
    match piece {
      :field(_, _) => lines[lines.size - 1].push(piece)
      :words(words) => for at, each in unicode.split_where(words, is_line_break) {
        if at > 0 { lines.push([]) }
        lines[lines.size - 1].push(:words(each))
      }
    }
  }

  lines
}

fn parse_line<E>(line: Str, field_named: fn(Str) -> Piece fails E) -> List<Piece> {
  var pieces = List<Piece>(), rest = line
  while rest.find_in(ascii_set(`{}`)) is some(at) {
    pieces.push(:words(rest[..at]))
    rest = rest[at..]
    if rest.starts_with(`{{`) or rest.starts_with(`}}`) {
      pieces.push(:words(rest[..1]))
      rest = rest[2..]
    } else {
      inside = rest.strip_prefix(`{`) else fail StrayBrace { line }
      (name, some(after)) = inside.cut('}') else fail StrayBrace { line }
      if name.is_blank() or name.has('{') { fail StrayBrace { line } }
      pieces.push(field_named(name))
      rest = after
    }
  }

  pieces.push(:words(rest))
  pieces
}

// If it doesn't, a record's labels are all alike.
pub fn Template.shows_number(self) -> Bool {
  @lines.any(line => line.pieces.any(piece => piece is :field(:number, _)))
}

// Returns the label's lines, none of which is empty. A line break in a cell starts a new one.
pub fn Template.merge(self, cells: [Text], place: Place) -> List<Passage> {
  claim every passage in result {
    not passage.lines.is_empty() and every line in passage.lines { not line.is_empty() }
  }

  var passages = List<Passage>()
  for line in @lines {
    for words in take line.merge(cells, place) {
      if words.is_empty() { continue }
      if passages.last()?.style == line.style {
        passages[passages.size - 1].lines.push(words)
      } else {
        passages.push(Passage { style: line.style, lines: [words] })
      }
    }
  }

  passages
}

// Fills in the line and divides it into words.
fn Line.merge(self, cells: [Text], place: Place) -> List<Words> {
  divide(@pieces.map(piece => piece.fill(cells, place)), @wraps)
}

// A piece once it's filled in.
data Span { text: Text, is_field: Bool = false, is_kept: Bool = false }

fn Piece.fill(self, cells: [Text], place: Place) -> Span {
  match self {
    :words(text) => Span { text }
    :field(source, is_kept) => Span { text: source.value(cells, place), is_field: true, is_kept }
  }
}

// A line whose fields are all empty is left out, so that "Attn:" isn't left on its own.
fn is_closed_up(spans: [Span]) -> Bool {
  spans.any(span => span.is_field) and spans.all(span => not span.is_field or is_blank(span.text))
}

// Whether tidying would leave nothing of it.
fn is_blank(text: Str) -> Bool {
  for character in text.chars {
    if not character.is_space() and not unicode.is_default_ignorable(character) { return false }
  }

  true
}

// The text between one line break and the next, with its spaces tidied.
fn tidy_lines(spans: [Span]) -> List<Text> {
  var whole = ""
  for span in spans { whole.add(span.text) }
  unicode.split_where(whole, is_line_break).map(line => tidy(line))
}

fn divide(spans: [Span], wraps: Bool) -> List<Words> {
  if is_closed_up(spans) { return [] }
  if wraps and not spans.any(span => span.is_kept) {
    return tidy_lines(spans).map(line => typeset.words_of(line))
  }

  var draft = Draft {}
  for span in spans { draft.add(span.text, may_break: wraps and not span.is_kept) }
  draft.end_line()
  take draft.lines
}

fn Source.value(self, cells: [Text], place: Place) -> Text {
  match self {
    :column(at) => unicode.trim(cells[at])
    :number => "{place.number}"
    :copies => "{place.copies}"
  }
}

// Gathers text into lines of words. A word runs on to the next space where its line may be broken.
type Draft { lines: List<Words> = [], line: Words = [], word: Text = "" }

fn Draft.add(edit self, text: Str, may_break: Bool) {
  for character in text.chars {
    if is_line_break(character) {
      @end_line()
    } else if may_break and character.is_space() and not is_no_break_space(character) {
      @end_word()
    } else {
      @word.push_char(character)
    }
  }
}

fn Draft.end_word(edit self) {
  word = tidy(@word)
  if not word.is_empty() { @line.push(word) }
  @word.clear()
}

fn Draft.end_line(edit self) {
  @end_word()
  @lines.push(replace(edit @line, []))
}

// Word processors and databases write a line break in a cell in all of these ways.
pub fn is_line_break(character: Char) -> Bool {
  character is '\n'..='\r' | '\u{85}' | '\u{2028}' | '\u{2029}'
}

fn is_no_break_space(character: Char) -> Bool { character is '\u{a0}' | '\u{2007}' | '\u{202f}' }

// Leaves one space between words, drops invisible characters such as a soft hyphen, and joins each
// accent to its letter. None of that changes how the text reads.
fn tidy(line: Str) -> Text {
  var plain = ""
  for character in line.chars {
    if is_no_break_space(character) {
      plain.push_char(no_break_space)
    } else if character.is_space() {
      plain.push(' ')
    } else if not unicode.is_default_ignorable(character) {
      plain.push_char(character)
    }
  }

  words = plain.words().map(word => unicode.trim(word)).filter(word => not word.is_empty())
  unicode.nfc(words.join(" "))
}
