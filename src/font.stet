// The program's own stroke lettering. Lengths are in font units: thousandths of the type size.
import ./strokes { Segment }

pub const pen_width = 72
pub const space_width = 270

// Every glyph's ink stays within this much above and below the baseline.
pub const ascent = 930
pub const descent = 270
pub const line_height = ascent + descent

// The ink stays between 0 and `width`.
pub data Glyph { width: Size, path: List<Segment> }

const drawings: Str = embed "glyphs.txt"
const glyphs: Map<Char, Glyph> = all_glyphs()

fn all_glyphs() -> Map<Char, Glyph> {
  var all = Map<Char, Glyph>()
  all[' '] = Glyph { width: space_width, path: [] }
  for line in drawings.lines() {
    if line.is_blank() or line.starts_with("//") { continue }
    words = line.words().list()
    left = 10 * (words[1].to_int() else panic("the space on the left"))
    right = 10 * (words[2].to_int() else panic("the space on the right"))
    path = strokes.shifted(strokes.parse(words[3..].join(" ")), left, 0)
    all[words[0].char_list()[0]] = Glyph { width: strokes.bounds(path).right + right, path }
  }

  all
}

pub fn can_draw(character: Char) -> Bool { glyphs.has(character) }

pub fn glyph(character: Char) -> read Glyph {
  glyphs.get(character) else panic("text is checked with can_draw before it's lettered")
}

pub fn width(text: Str) -> Size {
  var total = 0
  for character in text.chars { total += glyph(character).width }
  total
}
