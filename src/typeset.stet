// Sets the lines of one label: measures their words, fits them, and says where each line goes.
part proofs/typeset

import ./fit { Frame, Points, Sizes }
import ./font
import ./shape { Shape }
import ./stack { Part, Run, Scale }
import ./wrap { Word }

// Text that's never broken, which counts as one word even if it has spaces in it.
pub type Unbroken = Text where it.size > 0

// A line's text, with a space between one word and the next. It may be broken at those.
pub type Words = List<Unbroken>

// Lets the text be broken at any of its spaces.
pub fn words_of(text: Str) -> Words { text.words().map(word => copy word) }

// `left` and `baseline` are in font units, to the right of the label's center and below it.
pub data Line { text: Text, left: Int, baseline: Int }

pub data Block { size: Points, lines: List<Line> }

// The corners of the box around each line, in micrometers from the label's center.
pub fn Block.corners(self) -> List<(Int, Int)> {
  var corners = List<(Int, Int)>()
  for line in @lines {
    for x in [line.left, line.left + font.width(line.text)] {
      for y in [line.baseline - font.ascent, line.baseline + font.descent] {
        corners.push(
          (
            x.sign() * fit.to_micrometers(x.abs() * @size.units),
            y.sign() * fit.to_micrometers(y.abs() * @size.units),
          )
        )
      }
    }
  }

  corners
}

// Why a label can't be set whole.
pub type Problem =
  | blank
  | no_lettering(Char)
  | word_too_wide(Text, smallest: Points)
  | too_much_text(smallest: Points)

Problem is Shown {
  fn text(self) -> Text {
    match self {
      :blank => "its label would be blank"
      :no_lettering(character) => {
        shown = if character.is_unsafe_to_print() { "" } else { "\"{character}\" " }
        "there's no lettering for {shown}(U+{Int(character).hex(4).upper_ascii()})"
      }
      :word_too_wide(word, smallest) => "\"{word}\" is too wide even at {points(smallest)}"
      :too_much_text(smallest) => "the text doesn't fit even at {points(smallest)}"
    }
  }
}

pub fn points(size: Points) -> Text { "{size.text().without_trailing_zeros()} pt" }

spec fn texts_in_line(line: Words) -> List<List<u8>> { line.map(text => text.bytes) }

// A line with no words takes up no room.
spec fn texts_in(lines: [Words]) -> [List<u8>] { lines.flat_map(line => texts_in_line(line)) }

// `at` is the word's place in its line. Every width that the code can measure is a Size.
spec fn word_of(text: [u8], at: Int) -> Word {
  Word { width: Size.of(font.total_width(text)) else 0, starts_line: at == 0 }
}

spec fn words_in_line(texts: [List<u8>]) -> List<Word> {
  range_list(0, texts.size).map(at => word_of(texts[at], at))
}

spec fn words_in(lines: [Words]) -> [Word] {
  lines.flat_map(line => words_in_line(texts_in_line(line)))
}

spec fn lacks_lettering(lines: [Words], character: Char) -> Bool {
  not font.can_draw(character) and any line in lines {
    any text in line { utf8_chars(text).has(Int(character)) }
  }
}

// A label's words, and what the fitting needs to know of each.
data Measured { texts: List<Str>, words: List<Word> }

spec fn are_widths(words: [Word], texts: [Str]) -> Bool {
  words.size == texts.size
    and every at, text in texts { text.size > 0 and words[at].width == font.total_width(text) }
}

fn measure(lines: [Words]) -> Measured {
  claim if succeeds { result.texts == texts_in(lines) }
  claim if succeeds { result.words == words_in(lines) }
  claim if succeeds { are_widths(result.words, result.texts) }
  claim if fails problem {
    problem is :no_lettering(character) and lacks_lettering(lines, character)
  }

  var texts = List<Str>(), words = List<Word>()
  for done, line in lines {
    invariant texts == texts_in(lines[..done]) and words == words_in(lines[..done])
    invariant are_widths(words, texts)

    for at, text in line {
      invariant texts == texts_in(lines[..done]) + texts_in_line(line)[..at]
      invariant words == words_in(lines[..done]) + words_in_line(texts_in_line(line))[..at]

      for character in text.chars {
        if not font.can_draw(character) { fail Problem.no_lettering(character) }
      }

      texts.push(text)
      words.push(Word { width: font.width(text), starts_line: at == 0 })
    }
  }

  Measured { texts, words }
}

// Whether the lines fit that way, all at that size.
spec fn fits_at(lines: [Words], frame: Frame, size: Points, way: Part) -> Bool {
  way.slot.size == size
    and way.slot.total == way.slot.count * size.units
    and frame.fits(words_in(lines), way.slot, way.breaks)
}

// Whether the lines fit at that size, if they're broken between the right words.
pub spec fn can_fit(lines: [Words], frame: Frame, size: Points) -> Bool {
  any way: Part { fits_at(lines, frame, size, way) }
}

// Read from top to bottom, the block has every word of the lines, in order, and nothing else.
pub spec fn Block.has_every_word(self, lines: [Words]) -> Bool {
  @lines.map(line => line.text.bytes).join(" ") == texts_in(lines).join(" ")
}

// The block's lines are those of a wrapping that fits, so the layout's own line breaks are kept,
// and no word is split.
spec fn Block.is_broken_at(self, lines: [Words], frame: Frame, way: Part) -> Bool {
  (texts, breaks) = (texts_in(lines), way.breaks)
  fits_at(lines, frame, @size, way)
    and breaks.size == @lines.size + 1
    and every at, line in @lines {
      breaks[at] < breaks[at + 1] <= texts.size
        and line.text == texts[breaks[at]..breaks[at + 1]].join(" ")
    }
}

pub spec fn Block.is_inside(self, area: Shape) -> Bool {
  every line in @lines {
    fit.is_inside(area, @size, 0, line.left, font.total_width(line.text), line.baseline)
  }
}

// No line is empty, each comes right below the one before, and they're centered from top to bottom.
pub spec fn Block.has_no_gap(self) -> Bool {
  every at, line in @lines {
    line.text.size > 0
      and 2 * (line.baseline - font.ascent) == (2 * at - @lines.size) * font.line_height
  }
}

// All that's asked of a label's text, apart from its size.
pub spec fn Block.is_setting_of(self, lines: [Words], frame: Frame) -> Bool {
  @has_every_word(lines)
    and @is_inside(frame.area)
    and @has_no_gap()
    and any way: Part { @is_broken_at(lines, frame, way) }
}

// Whether that's a true reason to turn the lines down. `none_fits` says that no allowed size fits.
pub spec fn Problem.is_true_of(self, lines: [Words], none_fits: Bool) -> Bool {
  match self {
    :blank => texts_in(lines).is_empty()
    :no_lettering(character) => lacks_lettering(lines, character)
    :word_too_wide(_, _) | :too_much_text(_) => none_fits
  }
}

pub fn set(lines: [Words], frame: Frame, sizes: Sizes) -> Block {
  require not sizes.is_empty()
  claim if succeeds {
    result.is_setting_of(lines, frame) and not result.lines.is_empty()
  }

  claim if succeeds { sizes.has(result.size) }
  claim if succeeds {
    every size in sizes { size <= result.size or not can_fit(lines, frame, size) }
  }

  claim if fails problem {
    problem.is_true_of(lines, every size in sizes { not can_fit(lines, frame, size) })
  }

  Measured { texts, words } = measure(lines)
  if words.is_empty() { fail Problem.blank }
  runs = [Run { percent: 100, words }]
  found =
    stack.largest_fit(runs, frame, sizes) else fail explain(texts, frame, sizes[sizes.size - 1])
  lay_out(texts, words, frame, found.way[0])
}

// Joins the words of each line that `found` has, and says where the line goes.
fn lay_out(texts: [Str], words: [Word], frame: Frame, found: Part) -> Block {
  proved require are_widths(words, texts) and frame.fits(words, found.slot, found.breaks)
  proved require found.slot.middle() == 0
  claim result.size == found.slot.size and result.lines.size == found.breaks.size - 1
  claim every at, line in result.lines {
    found.breaks[at] < found.breaks[at + 1] <= texts.size
      and line.text == texts[found.breaks[at]..found.breaks[at + 1]].join(" ")
  }

  claim result.lines.map(line => line.text.bytes).join(" ") == texts.join(" ")
  claim result.is_inside(frame.area)
  claim result.has_no_gap()

  count = found.breaks.size - 1
  var placed = List<Line>()
  for line in 0..count {
    invariant placed.size == line
      and found.breaks[line] <= texts.size
      and (line == 0) == (found.breaks[line] == 0)
    invariant placed.map(each => each.text.bytes).join(" ") == texts[..found.breaks[line]].join(" ")

    (start, end) = (found.breaks[line], found.breaks[line + 1])
    text = texts[start..end].join(" ")
    width = font.width(text)
    proof joined_width(words, texts, start, end)
    proof fit.line_is_inside(frame, words, found.slot, found.breaks, line, width)
    proof if start > 0 { join_in_two(texts, start, end) }
    left = frame.line_start(found.slot, width)
    placed.push(Line { text, left, baseline: fit.baseline(line, count) })
  }

  Block { size: found.slot.size, lines: placed }
}

// Blames the widest word if it wouldn't fit even alone, on a label that's tall enough for a line.
fn explain(words: [Str], frame: Frame, smallest: Points) -> Problem {
  widest = words.max_by(word => font.width(word)) else panic("there's a word")
  if fits_alone(0, frame, smallest) and not fits_alone(font.width(widest), frame, smallest) {
    :word_too_wide(widest, smallest)
  } else {
    :too_much_text(smallest)
  }
}

fn fits_alone(width: Size, frame: Frame, size: Points) -> Bool {
  run = Run { percent: 100, words: [Word { width, starts_line: true }] }
  stack.largest_fit([run], frame, [size]) is not none
}
