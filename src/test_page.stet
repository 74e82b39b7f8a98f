// The page that a printer's error is measured from. It also shows each label's outline and position
// number, so it can be held against a real sheet to check the sheet's measurements.
import markup
import ./correction { Correction }
import ./fit { Frame, Sizes }
import ./shape { Shape }
import ./sheet { Point, Sheet }
import ./svg
import ./typeset

const caption_sizes: Sizes = [11, 10, 9, 8, 7, 6, 5, 4, 3, 2, 1]

// A length is never parted from its unit.
fn words_in(line: Str) -> typeset.Words {
  var words: typeset.Words = []
  for word in typeset.words_of(line) {
    if word.starts_with("mm") { words[words.size - 1].add(" {word}") } else { words.push(word) }
  }

  words
}

// A caption is left out if there's no room for it at any size, as on a label of under a millimeter.
fn caption(lines: [Text], area: Shape, center: Point) -> Html {
  text = typeset.Passage { lines: lines.map(line => words_in(line)) }
  block = typeset.set([text], Frame { area, align: :center }, caption_sizes) catch problem {
    if problem is :blank | :no_lettering(_) { panic("the captions are in plain letters") }
    return ""
  }

  svg.lettering(block, center)
}

fn labels(paper: Sheet) -> List<Html> {
  var drawings = List<Html>()
  for position in 0..paper.positions() {
    center = paper.center(position)
    drawings.push(svg.outline(paper.shape, center))
    drawings.push(svg.faint(caption(["{position + 1}"], paper.shape, center)))
  }

  drawings
}

// `arm` is the length of a cross's short arms.
fn letter(name: Str, arm: Int, center: Point) -> Html {
  caption([name], Shape { half_width: arm * 2 / 3, half_height: arm * 2 / 3, radius: 0 }, center)
}

// A cross whose arms run out to the left edge and to `edge_y`, with a letter beside each of those.
fn cross(at: Point, edge_y: Int, across_name: Str, down_name: Str) -> List<Html> {
  arm = at.x / 4
  inward = (at.y - edge_y).sign() * arm
  [
    svg.rule(Point { ..at, x: 0 }, Point { ..at, x: at.x + arm }),
    svg.rule(Point { ..at, y: edge_y }, Point { ..at, y: at.y + inward }),
    letter(across_name, arm, Point { x: at.x - 2 * arm, y: at.y + inward * 2 / 3 }),
    letter(down_name, arm, Point { x: at.x + arm * 2 / 3, y: at.y - 2 * inward }),
  ]
}

// The top cross's mirror image, whose arm E runs out to the right edge. It only checks the width.
fn right_cross(top: Point, edge_x: Int) -> List<Html> {
  at = Point { ..top, x: edge_x - top.x }
  arm = top.x / 4
  [
    svg.rule(Point { ..at, x: edge_x }, Point { ..at, x: at.x - arm }),
    svg.rule(Point { ..at, y: at.y - arm }, Point { ..at, y: at.y + arm }),
    letter("E", arm, Point { x: at.x + 2 * arm, y: at.y + arm * 2 / 3 }),
  ]
}

fn instructions(paper: Sheet, is_corrected: Bool) -> List<Text> {
  inset = svg.millimeters(correction.cross_inset(paper))
  sum = svg.millimeters(2 * correction.cross_inset(paper))
  width_check = "A and E should add up to {sum} mm, within 2 mm. Otherwise"
  verdict = "the printer changes the page's width, which can't be corrected."
  if is_corrected {
    return [
      "CORRECTED TEST PAGE",
      "A, B, C and D should now all be {inset} mm.",
      width_check,
      verdict,
      "Keep using the distances that you measured on the uncorrected page.",
    ]
  }

  [
    "TEST PAGE",
    "Print this on plain paper at 100%, from the tray for labels.",
    "Measure A, B, C, D and E, from each cross to the edge of the paper.",
    "On a straight printer they're all {inset} mm.",
    width_check,
    verdict,
    "Then print your labels with --measured A,B,C,D",
  ]
}

// With a correction, the page shows whether that correction works.
pub fn draw(paper: Sheet, aim: Correction?) -> Text {
  (top, bottom) = correction.crosses(paper)
  center = Point { x: paper.across.page / 2, y: paper.down.page / 2 }
  card = Shape {
    half_width: min(paper.across.page * 3 / 10, 65_000),
    half_height: min(paper.down.page / 7, 20_000),
    radius: 0,
  }

  text_area = Shape { ..card, half_width: card.half_width * 19 / 20 }

  var drawings = labels(paper)
  drawings.push(svg.outline(card, center, fill: :white))
  drawings.push(caption(instructions(paper, aim is not none), text_area, center))
  drawings.append(cross(top, 0, "A", "B"))
  drawings.append(cross(bottom, paper.down.page, "C", "D"))
  drawings.append(right_cross(top, paper.across.page))
  svg.page(paper, aim else correction.unchanged, drawings)
}
