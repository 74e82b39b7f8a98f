// Draws lettering and pages as SVG, at true size. A page's coordinates are millimeters.
import markup
import ./correction { Correction }
import ./fit { Points }
import ./font { Weight }
import ./shape { Shape }
import ./sheet { Point, Sheet }
import ./strokes
import ./typeset { Block, Line, Paragraph }

type Millimeters = Decimal(3)

pub fn millimeters(micrometers: Int) -> Text {
  Millimeters.units(micrometers).text().without_trailing_zeros()
}

// Builds the data of a path. Each step is relative to the one before, which keeps the numbers
// short.
type Pen { at: strokes.Point = strokes.Point { x: 0, y: 0 }, data: Text = "" }

// `origin` is the left end of the glyph's baseline. A glyph's y runs up, and a page's runs down.
fn Pen.step(edit self, command: Str, origin: strokes.Point, points: [strokes.Point]) {
  from = @at
  @data.add(command)
  for index, point in points {
    @at = strokes.Point { x: origin.x + point.x, y: origin.y - point.y }
    if index > 0 { @data.push(' ') }
    @data.add_int(@at.x - from.x)
    @data.push(' ')
    @data.add_int(@at.y - from.y)
  }
}

// About how much of a path's data one letter takes.
const usual_glyph_bytes = 100

fn path_data(line: Line, weight: Weight) -> Text {
  var pen = Pen {}, origin = strokes.Point { x: line.left, y: line.baseline }
  pen.data.reserve(line.text.size * usual_glyph_bytes)
  for character in line.text.chars {
    glyph = font.glyph(character, weight)
    for segment in glyph.path {
      match segment {
        :move(to) => pen.step("m", origin, [to])
        :line(to) => pen.step("l", origin, [to])
        :curve(first, second, to) => pen.step("c", origin, [first, second, to])
      }
    }

    origin.x += glyph.width
  }

  pen.data
}

// Each line is a path, whose title lets a person search the page or have it read aloud. It's drawn
// in its own font units, and placed in those of the label's size.
fn path(line: Line, paragraph: Paragraph, label_size: Points) -> Html {
  data = path_data(line, paragraph.weight)
  title: Html = "<title>{line.text}</title>"
  if paragraph.size == label_size and paragraph.middle == 0 and paragraph.weight is :regular {
    return "<path d='{data}'>{title}</path>\n"
  }

  down = F64(paragraph.middle) / F64(label_size.units)
  scale = F64(paragraph.size.units) / F64(label_size.units)
  transform = "translate(0 {down.to_fixed(3)}) scale({scale.to_fixed(9)})"
  pen_width = paragraph.weight.pen_width
  "<path d='{data}' transform='{transform}' stroke-width='{pen_width}'>{title}</path>\n"
}

pub fn lettering(block: Block, center: Point) -> Html {
  scale = F64(block.size.units) * 25.4 / 720_000.0
  transform =
    "translate({millimeters(center.x)} {millimeters(center.y)}) scale({scale.to_fixed(9)})"
  var paths = List<Html>()
  for paragraph in block.paragraphs {
    for line in paragraph.lines { paths.push(path(line, paragraph, block.size)) }
  }

  "<g transform='{transform}' stroke-width='{Weight.regular.pen_width}'>\n{paths}</g>\n"
}

pub table Fill | color: Str {
  clear        | "none"
  white        | "white"
  gray         | "#e4e4e4"
}

pub fn outline(shape: Shape, center: Point, fill: Fill = :clear) -> Html {
  x = millimeters(center.x - shape.half_width)
  y = millimeters(center.y - shape.half_height)
  width = millimeters(2 * shape.half_width)
  height = millimeters(2 * shape.half_height)
  """
    <rect x='{x}' y='{y}' width='{width}' height='{height}' rx='{millimeters(shape.radius)}'
      fill='{fill.color}' stroke='#999' stroke-width='0.15'></rect>

    """
}

// A line that's thin enough to measure from.
pub fn rule(from: Point, to: Point) -> Html {
  data = "M{millimeters(from.x)} {millimeters(from.y)}L{millimeters(to.x)} {millimeters(to.y)}"
  "<path d='{data}' stroke-width='0.15'></path>\n"
}

pub fn faint(drawing: Html) -> Html { "<g stroke='#999'>\n{drawing}</g>\n" }

fn transform_of(aim: Correction) -> Text {
  "translate({millimeters(aim.to.x)} {millimeters(aim.to.y)}) "
    + "rotate({aim.angle.to_degrees().to_fixed(5)}) "
    + "translate({millimeters(-aim.from.x)} {millimeters(-aim.from.y)})"
}

// The style stops a browser from adding margins of its own when it prints the page. An Html can't
// have one inside an svg, so the wrapper is plain text, and only numbers go into it.
pub fn page(paper: Sheet, aim: Correction, drawings: [Html]) -> Text {
  width = millimeters(paper.across.page)
  height = millimeters(paper.down.page)
  """
    <svg xmlns='http://www.w3.org/2000/svg' width='{width}mm' height='{height}mm' viewBox='0 0 {width} {height}'>
    <style>@page \{ size: {width}mm {height}mm; margin: 0 }</style>
    <g transform='{transform_of(aim)}' fill='none' stroke='black' stroke-linecap='round' stroke-linejoin='round'>
    {Html.join(drawings).xml()}</g>
    </svg>

    """
}

// This many of a file's first bytes are enough for `is_own_page`, whatever the size of the paper.
pub const max_opening_size = 4096

// Whether a file opens as those that `page` draws do. A drawing program that saves one rewrites
// these lines.
pub fn is_own_page(contents: [u8]) -> Bool {
  (root, some(rest)) = contents.cut('\n') else return false
  (style, some(body)) = rest.cut('\n') else return false
  root.starts_with("<svg xmlns='http://www.w3.org/2000/svg' width='")
    and style.starts_with("<style>@page \{ size: ")
    and body.starts_with("<g transform='translate(")
}
