// Draws accented letters, by adding marks to the letters that Unicode says they're made of.
import unicode
import ./strokes { Point, Segment }

pub type Side = above | below | lower_right | upper_right

// Each mark is drawn around the point where it's attached, in the notation of glyphs.txt.
pub table Mark | character: Char | side: Side   | drawing: Str {
  grave        | '\u{300}'       | :above       | "M-7,12 L3,1"
  acute        | '\u{301}'       | :above       | "M7,12 L-3,1"
  circumflex   | '\u{302}'       | :above       | "M-11,1 L0,12 L11,1"
  tilde        | '\u{303}'       | :above       | "M-14,3 C-11,11,-5,10,0,6 C5,2,11,1,14,9"
  macron       | '\u{304}'       | :above       | "M-12,4 L12,4"
  breve        | '\u{306}'       | :above       | "M-12,12 v0,1 h12,12"
  dot_above    | '\u{307}'       | :above       | "o0,5"
  diaeresis    | '\u{308}'       | :above       | "o-10,5 o10,5"
  hook         | '\u{309}'       | :above       | "M-6,13 C8,17,11,6,0,4 L0,1"
  ring         | '\u{30a}'       | :above       | "M0,14 h-8,6 v0,-2 h8,6 v0,14"
  double_acute | '\u{30b}'       | :above       | "M0,12 L-8,1 M15,12 L7,1"
  caron        | '\u{30c}'       | :above       | "M-11,12 L0,1 L11,12"
  horn         | '\u{31b}'       | :upper_right | "M-6,-5 h10,8"
  dot_below    | '\u{323}'       | :below       | "o0,-14"
  comma_below  | '\u{326}'       | :below       | "M2,-11 L-3,-21"
  cedilla      | '\u{327}'       | :below       | "M1,0 L-1,-8 h8,-15 C8,-21,0,-22,-6,-20"
  ogonek       | '\u{328}'       | :lower_right | "M0,0 C-12,-7,-12,-19,-3,-19 L2,-18"
  macron_below | '\u{331}'       | :below       | "M-12,-14 L12,-14"
}

// From the top of a letter to the mark above it.
const gap = 110

// Splits a character into the letter and the marks to draw. It's none if a mark has no drawing.
pub fn split(character: Char) -> (Char, List<Mark>)? {
  parts = unicode.nfd("{character}").char_list()
  letter = parts[0]
  var marks = List<Mark>()
  for part in parts[1..] {
    mark = try Mark.all.first_where(known => known.character == part)

    // Latvian writes its cedilla as a comma.
    marks.push(
      if mark is :cedilla and "GKLNRklnr".contains("{letter}") { :comma_below } else { mark }
    )
  }

  loses_dot = marks.any(mark => mark.side is :above)
  match letter {
    'i' if loses_dot => ('ı', marks)
    'j' if loses_dot => ('ȷ', marks)
    else => (letter, marks)
  }
}

// A letter that would be taller than `max_top`, such as a capital with two marks, is squeezed down.
pub fn add(letter: [Segment], marks: [Mark], max_top: Int) -> List<Segment> {
  body = strokes.bounds(letter)
  middle = (body.left + body.right) / 2
  var path = copy letter, top = body.top
  for mark in marks {
    anchor = match mark.side {
      :above => Point { x: middle, y: top + gap }
      :below => Point { x: middle, y: min(body.bottom, 0) }
      :lower_right => Point { x: middle + (body.right - middle) * 2 / 3, y: 0 }
      :upper_right => Point { x: body.right, y: body.top }
    }

    path.append(strokes.shifted(strokes.parse(mark.drawing), anchor.x, anchor.y))
    if mark.side is :above { top = strokes.bounds(path).top }
  }

  if top <= max_top { return path }
  strokes.map_points(path, point => Point { x: point.x, y: point.y * max_top / top })
}
