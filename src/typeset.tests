import ./samples { box, disc }

const address_label = box(30_000, 17_000)

// Sets lines that are all in the usual style.
fn set_text(lines: [Text], frame: Frame, sizes: Sizes) -> Paragraph {
  copy set([Passage { lines: lines.map(line => words_of(line)) }], frame, sizes).paragraphs[0]
}

test "a long line wraps, and an empty one leaves no gap" {
  paragraph =
    set_text(["Ann Lee", "", "The Old Schoolhouse, Upper Church Lane"], address_label, [14, 8])
  expect paragraph.size == 14
  expect paragraph.lines.map(line => line.text)
    == ["Ann Lee", "The Old Schoolhouse,", "Upper Church Lane"]
  expect paragraph.lines.map(line => line.baseline) == [-870, 330, 1530]
}

test "a label that can't be set whole says why" {
  long_word = "W".repeat(30)
  expect set_text(["a {long_word}"], address_label, [14, 8]) fails :word_too_wide(_, 8)
  expect set_text(List.filled(11, "a"), address_label, [14, 8]) fails :too_much_text(8)
  expect set_text(["a"], address_label, [100]) fails :too_much_text(100)
  expect set_text(["Tokyo 東京"], address_label, [14]) fails :no_lettering('東')
  expect set_text(["", " "], address_label, [14]) fails :blank
}

// The model below tries every way of breaking the lines, and measures in millimeters with floats.
// It shares only the lettering with the program.

table Sample | text: Str {
  initial    | "B"
  short      | "Mr"
  medium     | "Quince"
  long       | "Marmalade"
  longest    | "Featherstonehaugh"
}

// Each word says whether the layout starts a new line with it.
type Wording = List<(Sample, Bool)> where 1 <= it.size <= 7
type Millimeters = Int where 4 <= it <= 30
type Outline = rectangle(half_width: Millimeters, half_height: Millimeters) | circle(Millimeters)

const model_sizes: Sizes = [24, 20, 18, 16, 14, 12.5, 11, 10, 9, 8, 7, 6]

// Whether the point is at least `margin` inside the outline.
fn Outline.has(self, x: F64, y: F64, margin: F64) -> Bool {
  match self {
    :rectangle(across, down) => x.abs() <= F64(across) - margin and y.abs() <= F64(down) - margin
    :circle(radius) => x.hypot(y) <= F64(radius) - margin
  }
}

fn Outline.frame(self, align: fit.Align) -> Frame {
  match self {
    :rectangle(across, down) => box(across * 1000, down * 1000, align)
    :circle(radius) => disc(radius * 1000, align)
  }
}

fn millimeters(font_units: Int, size: Points) -> F64 {
  F64(font_units) / 1000.0 * F64(size.units) / 10.0 * 25.4 / 72.0
}

// Bit n of `extra_breaks` also starts a line with word n.
fn broken(wording: Wording, extra_breaks: Int) -> List<Text> {
  var lines = List<Text>()
  for at, (word, starts_line) in wording {
    if at == 0 or starts_line or ((extra_breaks >> at) & 1) == 1 {
      lines.push(word.text)
    } else {
      lines[lines.size - 1].add(" {word.text}")
    }
  }

  lines
}

fn fits_centered(lines: [Text], outline: Outline, size: Points, margin: F64) -> Bool {
  height = millimeters(1200, size)
  lines.size.all_below(at => {
    x = millimeters(font.width(lines[at], :regular), size) / 2.0
    top = height * (F64(at) - F64(lines.size) / 2.0)
    outline.has(x, top, margin) and outline.has(x, top + height, margin)
  })
}

// The program rounds to whole font units, each under 0.01 mm at these sizes. So it may turn down a
// size that fits by less than two of those.
test "no way of breaking the lines fits at a larger size" (wording: Wording, outline: Outline) {
  chosen: Points? = set_text(broken(wording, 0), outline.frame(:center), model_sizes).size catch _ {
    none
  }

  for size in model_sizes {
    if chosen is some(taken) and size <= taken { break }
    for breaks in 0..1 << wording.size {
      expect not fits_centered(broken(wording, breaks), outline, size, 0.02)
    }
  }
}

test "every word is set, in order, inside the outline" (
  wording: Wording,
  outline: Outline,
  align: fit.Align,
) {
  lines = broken(wording, 0)
  paragraph = set_text(lines, outline.frame(align), model_sizes) catch _ { return }
  expect paragraph.lines.map(line => line.text).join(" ") == lines.join(" ")
  for line in paragraph.lines {
    for x in [line.left, line.left + font.width(line.text, :regular)] {
      for y in [line.baseline - font.ascent, line.baseline + font.descent] {
        expect outline.has(millimeters(x, paragraph.size), millimeters(y, paragraph.size), 0.0)
      }
    }
  }
}
