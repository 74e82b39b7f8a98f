// The program's own stroke lettering. Lengths are in font units: thousandths of the type size.
import ./accents
import ./strokes { Segment }

pub table Weight | pen_width: Int {
  regular        | 72
  bold           | 108
}

const pen_reach = Weight.regular.pen_width / 2
pub const space_width = 270

// Every glyph's ink stays within this much above and below the baseline.
pub const ascent = 930
pub const descent = 270
pub const line_height = ascent + descent

// The ink stays between 0 and `width`.
pub data Glyph { width: Size, path: List<Segment> }

const drawings: Str = embed "glyphs.txt"
const glyphs: Map<Char, Glyph> = all_glyphs()

const bold_glyphs: Map<Char, Glyph> =
  Map.of_pairs(glyphs.map((character, regular) => (character, emboldened(regular))))

// The first and last codes of the blocks of Unicode that have accented Latin letters.
const accented_blocks: List<(u32, u32)> = [(0xc0, 0x24f), (0x1e00, 0x1eff)]

fn all_glyphs() -> Map<Char, Glyph> {
  var all = drawn_glyphs()
  for (first, last) in accented_blocks {
    for code in first..=last {
      character = Char.of(code) else panic("these blocks hold only characters")
      if not all.has(character) and accented(character, all) is some(made) { all[character] = made }
    }
  }

  all
}

// Returns none unless the character is a known letter with known marks, and they fit on a line.
fn accented(character: Char, known: Map<Char, Glyph>) -> Glyph? {
  (base, marks) = try accents.split(character)
  letter = try known.get(base)
  path = accents.add(letter.path, marks, ascent - pen_reach)
  ink = strokes.bounds(path)
  if ink.bottom - pen_reach < -descent { return none }

  // A mark may be wider than its letter.
  overhang = max(pen_reach - ink.left, 0)
  Glyph {
    width: overhang + max(letter.width, ink.right + pen_reach),
    path: strokes.shifted(path, overhang, 0),
  }
}

fn drawn_glyphs() -> Map<Char, Glyph> {
  var all = Map<Char, Glyph>()
  for space in [' ', '\u{a0}'] { all[space] = Glyph { width: space_width, path: [] } }
  for line in drawings.lines() {
    if line.is_blank() or line.starts_with("//") { continue }
    words = line.words().list()
    left = 10 * (words[1].to_int() else panic("the space on the left"))
    right = 10 * (words[2].to_int() else panic("the space on the right"))
    path = strokes.shifted(strokes.parse(words[3..].join(" ")), left, 0)
    all[words[0].char_list()[0]] = Glyph { width: strokes.bounds(path).right + right, path }
  }

  all
}

// Makes room for the bold pen at each side. A line's band is no taller for being bold, so the tips
// of the tallest accents and the lowest tails are pulled in.
fn emboldened(regular: Glyph) -> Glyph {
  if regular.path.is_empty() { return regular }
  reach = Weight.bold.pen_width / 2
  extra = reach - pen_reach
  path = strokes.map_points(regular.path, point => strokes.Point {
    x: point.x + extra,
    y: point.y.clamp(reach - descent, ascent - reach),
  })

  Glyph { width: regular.width + 2 * extra, path }
}

fn Weight.find(self, character: Char) -> read Glyph? {
  match self {
    :regular => glyphs.get(character)
    :bold => bold_glyphs.get(character)
  }
}

pub fn can_draw(character: Char) -> Bool { glyphs.has(character) }

pub fn glyph(character: Char, weight: Weight) -> read Glyph {
  weight.find(character) else panic("text is checked with can_draw before it's lettered")
}

spec fn advance(code: Int, weight: Weight) -> Int {
  if Char.of(code) is some(character) and weight.find(character) is some(found) {
    found.width
  } else {
    0
  }
}

// A text is as wide as all of its glyphs together.
pub spec fn total_width(text: [u8], weight: Weight) -> Int {
  utf8_chars(text).sum(code => advance(code, weight))
}

pub fn width(text: Str, weight: Weight) -> Size {
  claim result == total_width(text, weight)

  var total = 0
  for character in text.chars {
    invariant total + total_width(_rest, weight) == total_width(text, weight)

    total += glyph(character, weight).width
  }

  total
}

const has_space: Bool = Weight.all.all(weight => weight.find(' ')?.width == space_width)

// Wrapping measures each word alone, and this is why a whole line comes to the same.
pub proof fn space_adds_its_width(left: [u8], right: [u8], weight: Weight) {
  require is_utf8(left)
  claim total_width(left + " " + right, weight)
    == total_width(left, weight) + space_width + total_width(right, weight)

  prove has_space

  utf8_chars_join(left, " " + right)
  utf8_chars_join(" ", right)
}
