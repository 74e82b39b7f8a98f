// The layout's lines, with each field tied to what it shows, and how they're filled in for a label.
part proofs/template

import unicode
import ./characters { is_line_break }
import ./closing { printed_lines }
import ./dividing { Span }
import ./fields { Token }
import ./layout { Layout }
import ./typeset { Passage, Style }

// Which of its record's labels one is, as in box 2 of 12.
pub data Numbering { number: Int, copies: Int }

// What a field shows: the cell at a column's index, or one of the label's two numbers.
pub type Source = column(Size) | number | copies

// A field says whether its text is kept together.
type Piece = fixed(Text) | field(Source, is_kept: Bool)

data TemplateLine { pieces: List<Piece>, wraps: Bool, style: Style }

pub type Template { lines: List<TemplateLine> }

// `find_source` says what a field with that name shows.
pub fn parse<E>(wanted: Layout, find_source: fn(Str) -> Source fails E) -> Template {
  var lines = List<TemplateLine>()
  for at, tokens in fields.parse(wanted) {
    written = wanted.lines[at].line()
    style = Style {
      percent: written.size_percent,
      weight: if written.bold { :bold } else { :regular },
    }

    for pieces in pieces_by_line(tokens, find_source) {
      lines.push(TemplateLine { pieces, wraps: written.wrap, style })
    }
  }

  Template { lines }
}

// A line break in the fixed text starts a line that's closed up by itself. One in a field is just
// part of a column's name.
fn pieces_by_line<E>(tokens: [Token], find_source: fn(Str) -> Source fails E) -> List<List<Piece>> {
  var lines: List<List<Piece>> = [[]]
  for token in tokens {
    match token {
      :field(name, is_kept) => lines[lines.size - 1].push(:field(find_source(name), is_kept))
      :fixed(text) => for at, each in unicode.split_where(text, is_line_break) {
        if at > 0 { lines.push([]) }
        lines[lines.size - 1].push(:fixed(each))
      }
    }
  }

  lines
}

// Whether any field is the label's number. If none is, a record's labels are all alike.
pub fn Template.shows_number(self) -> Bool {
  @lines.any(line => line.pieces.any(piece => piece is :field(:number, _)))
}

// Returns the label's lines, none of which is empty. A line break in a cell starts a new one.
pub fn Template.merge(self, cells: [Text], numbering: Numbering) -> List<Passage> {
  claim every passage in result {
    not passage.lines.is_empty() and every line in passage.lines { not line.is_empty() }
  }

  claim result == arrange(@fill(cells, numbering))

  arrange(@fill(cells, numbering))
}

// A line once it's filled in.
data FilledLine { spans: List<Span>, wraps: Bool, style: Style }

// Fixed words are as they were written, and the numbers are the label's own, in plain digits.
spec fn is_filled_from(span: Span, piece: Piece, cells: [Text], numbering: Numbering) -> Bool {
  match piece {
    :fixed(text) => span.text == text and not span.is_field and not span.is_kept
    :field(source, is_kept) => span.is_field and span.is_kept == is_kept and match source {
      :column(at) => at < cells.size and span.text == unicode.trim(cells[at])
      :number => span.text == signed_decimal(numbering.number)
      :copies => span.text == signed_decimal(numbering.copies)
    }
  }
}

fn Template.fill(self, cells: [Text], numbering: Numbering) -> List<FilledLine> {
  claim result.size == @lines.size and every row, line in @lines {
    FilledLine { spans, wraps, style } = result[row]
    wraps == line.wraps
      and style == line.style
      and spans.size == line.pieces.size
      and every at, piece in line.pieces { is_filled_from(spans[at], piece, cells, numbering) }
  }

  @lines.map(line => FilledLine {
    spans: line.pieces.map(piece => piece.fill(cells, numbering)),
    wraps: line.wraps,
    style: line.style,
  })
}

fn Piece.fill(self, cells: [Text], numbering: Numbering) -> Span {
  match self {
    :fixed(text) => Span { text }
    :field(source, is_kept) => Span {
      text: source.value(cells, numbering),
      is_field: true,
      is_kept,
    }
  }
}

fn Source.value(self, cells: [Text], numbering: Numbering) -> Text {
  match self {
    :column(at) => unicode.trim(cells[at])
    :number => "{numbering.number}"
    :copies => "{numbering.copies}"
  }
}

// Closes each line up, and gathers neighbors that have one style.
fn arrange(take lines: List<FilledLine>) -> List<Passage> {
  claim every passage in result {
    not passage.lines.is_empty() and every line in passage.lines { not line.is_empty() }
  }

  // The label has all of the printed lines, in order, and no others.
  claim result.flat_map(passage => passage.lines)
    == (old lines).flat_map(line => printed_lines(line.spans, line.wraps))

  var passages = List<Passage>()
  for done, line in take lines {
    invariant every each in (old lines)[..done] { printed_lines(each.spans, each.wraps) returns _ }
    invariant passages.flat_map(passage => passage.lines)
      == (old lines)[..done].flat_map(each => printed_lines(each.spans, each.wraps))

    FilledLine { spans, wraps, style } = take line
    printed = printed_lines(spans, wraps)
    if printed.is_empty() { continue }
    if passages.last()?.style == style {
      passages[passages.size - 1].lines.append(printed)
    } else {
      passages.push(Passage { style, lines: printed })
    }
  }

  passages
}
