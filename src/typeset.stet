// Sets the lines of one label: measures their words, fits them, and says where each line goes.
import ./fit { Frame, Points, Sizes }
import ./font
import ./wrap { Word }

// `left` and `baseline` are in font units, to the right of the label's center and below it.
pub data Line { text: Text, left: Int, baseline: Int }

pub data Block { size: Points, lines: List<Line> }

// The corners of the box around each line, in micrometers from the label's center.
pub fn Block.corners(self) -> List<(Int, Int)> {
  var corners = List<(Int, Int)>()
  for line in @lines {
    for x in [line.left, line.left + font.width(line.text)] {
      for y in [line.baseline - font.ascent, line.baseline + font.descent] {
        corners.push(
          (
            x.sign() * fit.to_micrometers(x.abs(), @size),
            y.sign() * fit.to_micrometers(y.abs(), @size),
          )
        )
      }
    }
  }

  corners
}

// Why a label can't be set whole.
pub type Problem =
  | blank
  | no_lettering(Char)
  | word_too_wide(Text, smallest: Points)
  | too_much_text(smallest: Points)

Problem is Shown {
  fn text(self) -> Text {
    match self {
      :blank => "its label would be blank"
      :no_lettering(character) => {
        shown = if character.is_unsafe_to_print() { "" } else { "\"{character}\" " }
        "there's no lettering for {shown}(U+{Int(character).hex(4).upper_ascii()})"
      }
      :word_too_wide(word, smallest) => "\"{word}\" is too wide even at {points(smallest)}"
      :too_much_text(smallest) => "the text doesn't fit even at {points(smallest)}"
    }
  }
}

pub fn points(size: Points) -> Text { "{size.text().without_trailing_zeros()} pt" }

// Words are separated by spaces. A line with no words takes up no room.
pub fn set(lines: [Text], frame: Frame, sizes: Sizes) -> Block {
  require not sizes.is_empty()

  var texts = List<Str>(), words = List<Word>()
  for line in lines {
    for at, text in line.words().list() {
      for character in text.chars {
        if not font.can_draw(character) { fail Problem.no_lettering(character) }
      }

      texts.push(text)
      words.push(Word { width: font.width(text), starts_line: at == 0 })
    }
  }

  if words.is_empty() { fail Problem.blank }
  found = frame.largest_fit(words, sizes) else fail explain(texts, frame, sizes[sizes.size - 1])
  count = found.breaks.size - 1
  placed = List.filled_by(count, line => {
    text = texts[found.breaks[line]..found.breaks[line + 1]].join(" ")
    left = frame.line_start(found.size, count, font.width(text))
    Line { text, left, baseline: fit.baseline(line, count) }
  })

  Block { size: found.size, lines: placed }
}

// Blames the widest word if it wouldn't fit even alone, on a label that's tall enough for a line.
fn explain(words: [Str], frame: Frame, smallest: Points) -> Problem {
  widest = words.max_by(word => font.width(word)) else panic("there's a word")
  if fits_alone(0, frame, smallest) and not fits_alone(font.width(widest), frame, smallest) {
    :word_too_wide(widest, smallest)
  } else {
    :too_much_text(smallest)
  }
}

fn fits_alone(width: Size, frame: Frame, size: Points) -> Bool {
  frame.largest_fit([Word { width, starts_line: true }], [size]) is not none
}
