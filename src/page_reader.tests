// Reads back what's on a page of SVG, for the tests.

// `text` is as it's escaped in the file, and `size` is in points. The pen's width, and how far
// right of the center the first stroke starts, are in thousandths of the size.
pub data DrawnLine { text: Text, size: F64, pen: F64, start: F64 }

// A label's text, or a caption of the test page. `center` is in millimeters, as in "39 34.2".
pub data Lettering { center: Text, size: F64, lines: List<DrawnLine> }

// `correction` is the transform of the outermost group, which moves all that's drawn.
pub data DrawnPage { correction: Text, letterings: List<Lettering> }

pub fn read_page(svg: Str) -> DrawnPage {
  groups = svg.split_text("\n<g transform='").list()
  letterings = groups[2..].map(group => read_lettering(group.cut_text("</g>").0))
  expect letterings.sum(lettering => lettering.lines.size) == svg.count("<title>")
  DrawnPage { correction: groups[1].cut('\'').0, letterings }
}

fn read_lettering(group: Str) -> Lettering {
  parts = group.split_text("<path d='").list()
  center = between(parts[0], "translate(", ')') else panic("a lettering has a center")
  scale = number_between(parts[0], "scale(", ')') else panic("a lettering has a size")
  pen = number_between(parts[0], "stroke-width='", '\'') else panic("a lettering has a pen")

  // The scale is the length of a thousandth of the size, in millimeters.
  size = scale * 72_000.0 / 25.4
  lines = parts[1..].map(path => DrawnLine {
    text: between(path, "<title>", '<') else panic("a line has a title"),
    size: size * (number_between(path, "scale(", ')') else 1.0),
    pen: number_between(path, "stroke-width='", '\'') else pen,
    start: number_between(path, "m", ' ') else panic("a line has a stroke"),
  })

  Lettering { center, size, lines }
}

fn between(text: Str, opening: Str, closing: u8) -> Text? {
  (try text.cut_text(opening).1).cut(closing).0
}

fn number_between(text: Str, opening: Str, closing: u8) -> F64? {
  (try between(text, opening, closing)).to_float()
}

// Its lines, as in "Ann/Ely".
pub fn Lettering.text(self) -> Text { @lines.map(line => copy line.text).join("/") }
