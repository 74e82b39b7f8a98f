// The page that a printer's error is measured from. It also shows each label's outline and position
// number, so it can be held against a real sheet to check the sheet's measurements.
import markup
import ./correction { Correction }
import ./fit { Frame, Sizes }
import ./shape { Shape }
import ./sheet { Point, Sheet }
import ./svg
import ./typeset

const caption_sizes: Sizes = [11, 10, 9, 8, 7, 6, 5, 4, 3, 2, 1]

// In a caption, this ties two words together on one line. It's drawn as an ordinary space.
const tie = "~"

// A length is never parted from its unit.
fn length(micrometers: Int) -> Text { "{svg.millimeters(micrometers)}{tie}mm" }

fn words_in(line: Str) -> typeset.Words {
  var words = typeset.words_of(line)
  for edit word in words {
    if word.contains(tie) { word = word.replace(tie, " ") }
  }

  words
}

// A caption is left out if there's no room for it at any size, as on a label of under a millimeter.
fn caption(text: Str, area: Shape, center: Point) -> Html {
  passage = typeset.Passage { lines: text.lines().map(line => words_in(line)) }
  block = typeset.set([passage], Frame { area, align: :center }, caption_sizes) catch problem {
    if problem is :blank | :no_lettering(_) { panic("the captions are in plain letters") }
    return ""
  }

  svg.lettering(block, center)
}

fn labels(paper: Sheet) -> List<Html> {
  var drawings = List<Html>()
  for position in 0..paper.positions() {
    center = paper.center(position)
    drawings.push(svg.outline(paper.shape, center))
    drawings.push(svg.faint(caption("{position + 1}", paper.shape, center)))
  }

  drawings
}

// A cross's stroke runs from `end` through the cross, and a little way past it. If it has a letter,
// it's an arm to measure, and `end` is the edge of the paper.
data Arm { end: Int, letter: Text? = none }

// `stub` is how far each stroke runs past the cross.
fn cross(at: Point, stub: Int, across: Arm, down: Arm) -> List<Html> {
  step = Point { x: (at.x - across.end).sign() * stub, y: (at.y - down.end).sign() * stub }
  var drawings: List<Html> = [
    svg.rule(Point { ..at, x: across.end }, Point { ..at, x: at.x + step.x }),
    svg.rule(Point { ..at, y: down.end }, Point { ..at, y: at.y + step.y }),
  ]

  square = Shape { half_width: stub * 2 / 3, half_height: stub * 2 / 3, radius: 0 }
  beside_across = Point { x: at.x - 2 * step.x, y: at.y + step.y * 2 / 3 }
  beside_down = Point { x: at.x + step.x * 2 / 3, y: at.y - 2 * step.y }
  if across.letter is some(letter) { drawings.push(caption(letter, square, beside_across)) }
  if down.letter is some(letter) { drawings.push(caption(letter, square, beside_down)) }
  drawings
}

// The two by the left edge give the correction. The third mirrors the top one, and checks the
// width.
fn crosses(paper: Sheet) -> List<Html> {
  (top, bottom) = correction.crosses(paper)
  (right_edge, bottom_edge) = (paper.across.page, paper.down.page)
  right = Point { ..top, x: right_edge - top.x }
  stub = correction.cross_inset(paper) / 4
  cross(top, stub, Arm { end: 0, letter: "A" }, Arm { end: 0, letter: "B" })
    + cross(bottom, stub, Arm { end: 0, letter: "C" }, Arm { end: bottom_edge, letter: "D" })
    + cross(right, stub, Arm { end: right_edge, letter: "E" }, Arm { end: right.y - stub })
}

fn instructions(paper: Sheet, is_corrected: Bool) -> Text {
  inset = correction.cross_inset(paper)
  width_check = """
    A and E should add up to {length(2 * inset)}, within {length(2000)}. Otherwise
    the printer changes the page's width, which can't be corrected.
    """
  if is_corrected {
    """
      CORRECTED TEST PAGE
      A, B, C and D should now all be {length(inset)}.
      {width_check}
      Keep using the distances that you measured on the uncorrected page.
      """
  } else {
    """
      TEST PAGE
      Print this on plain paper at 100%, from the tray for labels.
      Measure A, B, C, D and E, from each cross to the edge of the paper.
      On a straight printer they're all {length(inset)}.
      {width_check}
      Then print your labels with --measured A,B,C,D
      """
  }
}

// With a correction, the page shows whether that correction works.
pub fn draw(paper: Sheet, aim: Correction?) -> Text {
  center = Point { x: paper.across.page / 2, y: paper.down.page / 2 }
  card = Shape {
    half_width: min(paper.across.page * 3 / 10, 65_000),
    half_height: min(paper.down.page / 7, 20_000),
    radius: 0,
  }

  text_area = Shape { ..card, half_width: card.half_width * 19 / 20 }

  var drawings = labels(paper)
  drawings.push(svg.outline(card, center, fill: :white))
  drawings.push(caption(instructions(paper, aim is not none), text_area, center))
  drawings.append(crosses(paper))
  svg.page(paper, aim else correction.unchanged, drawings)
}
