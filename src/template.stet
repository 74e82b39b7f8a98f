// The layout's lines, such as "{Town} {Postcode}", and how a record's cells are merged into them.
import unicode
import ./characters { is_blank, is_breaking_space, is_line_break, tidy }
import ./fields { Token }
import ./layout { Layout }
import ./typeset { Passage, Style, Words }

// Which of its record's labels one is, as in box 2 of 12.
pub data Place { number: Int, copies: Int }

// What a field shows: the cell at a column's index, or a part of the label's place.
pub type Source = column(Size) | number | copies

// A field says whether its text is kept together.
type Piece = fixed(Text) | field(Source, is_kept: Bool)

data Line { pieces: List<Piece>, wraps: Bool, style: Style }

pub type Template { lines: List<Line> }

// `find_source` says what a field with that name shows.
pub fn parse<E>(wanted: Layout, find_source: fn(Str) -> Source fails E) -> Template {
  var lines = List<Line>()
  for at, tokens in fields.parse(wanted) {
    written = wanted.lines[at].line()
    style = Style {
      percent: written.size_percent,
      weight: if written.bold { :bold } else { :regular },
    }

    for pieces in pieces_by_line(tokens, find_source) {
      lines.push(Line { pieces, wraps: written.wrap, style })
    }
  }

  Template { lines }
}

// A line break in the fixed text starts a line that's closed up by itself. One in a field is just
// part of a column's name.
fn pieces_by_line<E>(tokens: [Token], find_source: fn(Str) -> Source fails E) -> List<List<Piece>> {
  var lines: List<List<Piece>> = [[]]
  for token in tokens {
    match token {
      :field(name, is_kept) => lines[lines.size - 1].push(:field(find_source(name), is_kept))
      :fixed(text) => for at, each in unicode.split_where(text, is_line_break) {
        if at > 0 { lines.push([]) }
        lines[lines.size - 1].push(:fixed(each))
      }
    }
  }

  lines
}

// Whether any field is the label's number. If none is, a record's labels are all alike.
pub fn Template.shows_number(self) -> Bool {
  @lines.any(line => line.pieces.any(piece => piece is :field(:number, _)))
}

// So one block can stand for all of them.
pub proof fn labels_are_alike(pattern: Template, cells: [Text], one: Place, other: Place) {
  require not pattern.shows_number() and one.copies == other.copies
  claim if pattern.merge(cells, one) returns text and pattern.merge(cells, other) returns same {
    text == same
  }
}

// Returns the label's lines, none of which is empty. A line break in a cell starts a new one.
pub fn Template.merge(self, cells: [Text], place: Place) -> List<Passage> {
  claim every passage in result {
    not passage.lines.is_empty() and every line in passage.lines { not line.is_empty() }
  }

  claim result == arrange(without_stray_joins(@fill(cells, place)))

  arrange(without_stray_joins(@fill(cells, place)))
}

// A piece and a line, once they're filled in.
data Span { text: Text, is_field: Bool = false, is_kept: Bool = false }
data Filled { spans: List<Span>, wraps: Bool, style: Style }

// Fixed words are as they were written, and the numbers are the label's own, in plain digits.
spec fn Span.is_from(self, piece: Piece, cells: [Text], place: Place) -> Bool {
  match piece {
    :fixed(text) => @text == text and not @is_field and not @is_kept
    :field(source, is_kept) => @is_field and @is_kept == is_kept and match source {
      :column(at) => at < cells.size and @text == unicode.trim(cells[at])
      :number => @text == signed_decimal(place.number)
      :copies => @text == signed_decimal(place.copies)
    }
  }
}

fn Template.fill(self, cells: [Text], place: Place) -> List<Filled> {
  claim result.size == @lines.size and every row, line in @lines {
    Filled { spans, wraps, style } = result[row]
    wraps == line.wraps
      and style == line.style
      and spans.size == line.pieces.size
      and every at, piece in line.pieces { spans[at].is_from(piece, cells, place) }
  }

  @lines.map(line => Filled {
    spans: line.pieces.map(piece => piece.fill(cells, place)),
    wraps: line.wraps,
    style: line.style,
  })
}

fn Piece.fill(self, cells: [Text], place: Place) -> Span {
  match self {
    :fixed(text) => Span { text }
    :field(source, is_kept) => Span { text: source.value(cells, place), is_field: true, is_kept }
  }
}

fn Source.value(self, cells: [Text], place: Place) -> Text {
  match self {
    :column(at) => unicode.trim(cells[at])
    :number => "{place.number}"
    :copies => "{place.copies}"
  }
}

fn Span.is_filled_field(self) -> Bool { @is_field and not is_blank(@text) }

// A join is fixed text between two fields that's just a comma and one or more ordinary spaces.
fn is_join(spans: [Span], at: Size) -> Bool {
  0 < at < spans.size - 1
    and spans[at - 1].is_field
    and not spans[at].is_field
    and spans[at + 1].is_field
    and spans[at].text.strip_prefix(", ") is some(rest)
    and rest.bytes.all(byte => byte == ' ')
}

// A join stays only if a field since the previous join has text, and so does some later field.
// If no field has any, the whole line is closed up later.
fn drop_stray_joins(edit spans: [Span]) {
  last_filled = spans.find_last_where(span => span.is_filled_field()) else return
  var follows_text = false
  for at in 0..spans.size {
    if is_join(spans, at) {
      if not follows_text or at > last_filled { spans[at].text.clear() }
      follows_text = false
    } else if spans[at].is_filled_field() {
      follows_text = true
    }
  }
}

fn without_stray_joins(take lines: List<Filled>) -> List<Filled> {
  for edit line in lines { drop_stray_joins(edit line.spans) }
  lines
}

spec fn without_empty(lines: [Words]) -> [Words] { lines.filter(words => not words.is_empty()) }

// Divides the lines into words, and gathers neighbors that have one style.
fn arrange(lines: [Filled]) -> List<Passage> {
  claim every passage in result {
    not passage.lines.is_empty() and every line in passage.lines { not line.is_empty() }
  }

  // The label has the lines just as they were divided, in order, less those that have no words.
  claim result.flat_map(passage => passage.lines)
    == lines.flat_map(line => without_empty(divide(line.spans, line.wraps)))

  var passages = List<Passage>()
  for done, line in lines {
    invariant every each in lines[..done] { divide(each.spans, each.wraps) returns _ }
    invariant passages.flat_map(passage => passage.lines)
      == lines[..done].flat_map(each => without_empty(divide(each.spans, each.wraps)))

    spec before = passages.flat_map(passage => passage.lines)
    divided = divide(line.spans, line.wraps)
    spec all = divided
    for at, words in take divided {
      invariant passages.flat_map(passage => passage.lines) == before + without_empty(all[..at])

      if words.is_empty() { continue }
      if passages.last()?.style == line.style {
        passages[passages.size - 1].lines.push(words)
      } else {
        passages.push(Passage { style: line.style, lines: [words] })
      }
    }
  }

  passages
}

// A line whose fields are all empty is left out, so that "Attn:" isn't left on its own.
fn is_closed_up(spans: [Span]) -> Bool {
  spans.any(span => span.is_field) and not spans.any(span => span.is_filled_field())
}

// The text between one line break and the next, with its spaces tidied.
fn tidy_lines(spans: [Span]) -> List<Text> {
  var whole = ""
  for span in spans { whole.add(span.text) }
  unicode.split_where(whole, is_line_break).map(line => tidy(line))
}

fn divide(spans: [Span], wraps: Bool) -> List<Words> {
  // A line that wraps and has no kept field is divided at every ordinary space and nowhere else.
  claim if wraps and (every span in spans { not span.is_kept }) and not is_closed_up(spans) {
    texts = tidy_lines(spans)
    result.size == texts.size
      and every at, text in texts { typeset.is_divided_at_spaces(text, result[at]) }
  }

  if is_closed_up(spans) { return [] }
  if wraps and not spans.any(span => span.is_kept) {
    return tidy_lines(spans).map(line => typeset.words_of(line))
  }

  var draft = Draft {}
  for span in spans { draft.add(span.text, may_break: wraps and not span.is_kept) }
  draft.end_line()
  take draft.lines
}

// Gathers text into lines of words. A word runs on to the next space where its line may be broken.
type Draft { lines: List<Words> = [], line: Words = [], word: Text = "" }

fn Draft.add(edit self, text: Str, may_break: Bool) {
  for character in text.chars {
    if is_line_break(character) {
      @end_line()
    } else if may_break and is_breaking_space(character) {
      @end_word()
    } else {
      @word.push_char(character)
    }
  }
}

fn Draft.end_word(edit self) {
  word = tidy(@word)
  if not word.is_empty() { @line.push(word) }
  @word.clear()
}

fn Draft.end_line(edit self) {
  @end_word()
  @lines.push(replace(edit @line, []))
}
