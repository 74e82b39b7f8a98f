// Sets the lines of one label: measures their words, fits them, and says where each line goes.
part proofs/typeset

import ./fit { Frame, Points, Sizes }
import ./font { Weight }
import ./shape { Shape }
import ./stack { Part, Percent, Group, Scale, Way }
import ./wrap { MeasuredWord }

// Text that's never broken, which counts as one word even if it has spaces in it.
pub type Unbroken = Text where it.size > 0

// A line's text, with a space between one word and the next. It may be broken at those.
pub type Words = List<Unbroken>

// The words are what's between the text's ordinary spaces, all of it and in order.
pub spec fn is_divided_at_spaces(text: [u8], words: Words) -> Bool {
  texts_in_line(words) == text.parts(' ').filter(part => part.size > 0)
}

// Lets the text be broken at any of its spaces.
pub fn words_of(text: Str) -> Words {
  claim is_divided_at_spaces(text, result)

  text.split(' ').filter(part => part.size > 0).map(word => copy word)
}

pub data Style { percent: Percent = 100, weight: Weight = :regular }

// Neighboring lines that have one style.
pub data Passage { style: Style = Style {}, lines: List<Words> }

// `left` and `baseline` are in font units, to the right of its paragraph's middle and below it.
pub data Line { text: Text, left: Int, baseline: Int }

// A passage once it's set. Its middle is that many specks below the label's center.
pub data Paragraph { size: Points, weight: Weight = :regular, middle: Int = 0, lines: List<Line> }

// `size` is the label's, which each paragraph has a share of.
pub data Block { size: Points, paragraphs: List<Paragraph> }

// The corners of the box around each line, in micrometers from the label's center.
pub fn Block.corners(self) -> List<(Int, Int)> {
  var corners = List<(Int, Int)>()
  for paragraph in @paragraphs {
    size = paragraph.size.units
    for line in paragraph.lines {
      for x in [line.left, line.left + font.width(line.text, paragraph.weight)] {
        for y in [line.baseline - font.ascent, line.baseline + font.descent] {
          corners.push((outward(x * size), outward(paragraph.middle + y * size)))
        }
      }
    }
  }

  corners
}

// Converts to micrometers, rounding away from the center.
fn outward(specks: Int) -> Int { specks.sign() * fit.to_micrometers(specks.abs()) }

// Why a label can't be set whole.
pub type Problem =
  | blank
  | no_lettering(Char)
  | word_too_wide(Text, smallest: Points)
  | too_much_text(smallest: Points)

Problem is Shown {
  fn text(self) -> Text {
    match self {
      :blank => "its label would be blank"
      :no_lettering(character) => {
        shown = if character.is_unsafe_to_print() { "" } else { "\"{character}\" " }
        "there's no lettering for {shown}(U+{Int(character).hex(4).upper_ascii()})"
      }
      :word_too_wide(word, smallest) => "\"{word}\" is too wide even at {points(smallest)}"
      :too_much_text(smallest) => "the text doesn't fit even at {points(smallest)}"
    }
  }
}

pub fn points(size: Points) -> Text { "{size.text().without_trailing_zeros()} pt" }

spec fn texts_in_line(line: Words) -> List<List<u8>> { line.map(text => text.bytes) }

// A line with no words takes up no room.
spec fn texts_in(lines: [Words]) -> [List<u8>] { lines.flat_map(line => texts_in_line(line)) }

// `at` is the word's place in its line. Every width that the code can measure is a Size.
spec fn measured_word(text: [u8], weight: Weight, at: Int) -> MeasuredWord {
  MeasuredWord { width: Size.of(font.total_width(text, weight)) else 0, starts_line: at == 0 }
}

spec fn measured_line(texts: [List<u8>], weight: Weight) -> List<MeasuredWord> {
  range_list(0, texts.size).map(at => measured_word(texts[at], weight, at))
}

spec fn measured_words(lines: [Words], weight: Weight) -> [MeasuredWord] {
  lines.flat_map(line => measured_line(texts_in_line(line), weight))
}

spec fn lacks_lettering(lines: [Words], character: Char) -> Bool {
  not font.can_draw(character) and any line in lines {
    any text in line { utf8_chars(text).has(Int(character)) }
  }
}

// A label's words, and what the fitting needs to know of each.
data Measured { texts: List<Str>, words: List<MeasuredWord> }

spec fn are_widths(words: [MeasuredWord], texts: [Str], weight: Weight) -> Bool {
  words.size == texts.size and every at, text in texts {
    text.size > 0 and words[at].width == font.total_width(text, weight)
  }
}

fn measure(lines: [Words], weight: Weight) -> Measured {
  claim if succeeds { result.texts == texts_in(lines) }
  claim if succeeds { result.words == measured_words(lines, weight) }
  claim if succeeds { are_widths(result.words, result.texts, weight) }
  claim if fails problem {
    problem is :no_lettering(character) and lacks_lettering(lines, character)
  }

  var texts = List<Str>(), words = List<MeasuredWord>()
  for done, line in lines {
    invariant texts == texts_in(lines[..done]) and words == measured_words(lines[..done], weight)
    invariant are_widths(words, texts, weight)

    for at, text in line {
      invariant words
        == measured_words(lines[..done], weight) + measured_line(texts_in_line(line), weight)[..at]

      for character in text.chars {
        if not font.can_draw(character) { fail Problem.no_lettering(character) }
      }

      texts.push(text)
      words.push(MeasuredWord { width: font.width(text, weight), starts_line: at == 0 })
    }
  }

  Measured { texts, words }
}

// Whether those are the passages' words, as the fitting sees them.
spec fn are_groups_of(groups: [Group], passages: [Passage]) -> Bool {
  groups.size == passages.size and every at, group in groups {
    Passage { style, lines } = passages[at]
    group.percent == style.percent and group.words == measured_words(lines, style.weight)
  }
}

// Each passage's words, and what the fitting needs to know of them.
data Prepared { texts: List<List<Str>>, groups: List<Group> }

fn prepare(passages: [Passage]) -> Prepared {
  claim if succeeds {
    are_groups_of(result.groups, passages)
      and result.texts.size == passages.size
      and every at, passage in passages {
        result.texts[at] == texts_in(passage.lines)
          and are_widths(result.groups[at].words, result.texts[at], passage.style.weight)
      }
  }

  claim if fails problem {
    problem is :no_lettering(_) and problem.is_true_of(passages, false)
  }

  var texts = List<List<Str>>(), groups = List<Group>()
  for passage in passages {
    var measured = measure(passage.lines, passage.style.weight)
    texts.push(take measured.texts)
    groups.push(Group { percent: passage.style.percent, words: take measured.words })
  }

  Prepared { texts, groups }
}

// Whether the passages fit at that scale, if they're broken between the right words.
pub spec fn can_fit(passages: [Passage], frame: Frame, scale: Scale) -> Bool {
  any groups: List<Group> {
    are_groups_of(groups, passages) and any way: Way { stack.fits(way, groups, frame, scale) }
  }
}

// Read from top to bottom, the paragraph has every word of the lines, in order, and nothing else.
spec fn Paragraph.has_every_word(self, lines: [Words]) -> Bool {
  @lines.map(line => line.text.bytes).join(" ") == texts_in(lines).join(" ")
}

// The paragraph's lines are those of a wrapping that fits, so the layout's own line breaks are
// kept, and no word is split.
spec fn Paragraph.is_broken_at(self, lines: [Words], frame: Frame, part: Part) -> Bool {
  (texts, breaks) = (texts_in(lines), part.breaks)
  frame.fits(measured_words(lines, @weight), part.slot, breaks)
    and part.slot.size == @size
    and part.slot.middle() == @middle
    and breaks.size == @lines.size + 1
    and every at, line in @lines {
      breaks[at] < breaks[at + 1] <= texts.size
        and line.text == texts[breaks[at]..breaks[at + 1]].join(" ")
    }
}

spec fn Paragraph.is_inside(self, area: Shape) -> Bool {
  every line in @lines {
    fit.is_inside(
      area,
      @size,
      @middle,
      line.left,
      font.total_width(line.text, @weight),
      line.baseline,
    )
  }
}

// No line is empty, each comes right below the one before, and they're centered on the middle.
spec fn Paragraph.has_no_gap(self) -> Bool {
  every at, line in @lines {
    line.text.size > 0
      and 2 * (line.baseline - font.ascent) == (2 * at - @lines.size) * font.line_height
  }
}

spec fn Paragraph.is_setting_of(self, passage: Passage, frame: Frame, scale: Scale) -> Bool {
  @size == scale.size_of(passage.style.percent)
    and @size >= scale.smallest
    and @weight == passage.style.weight
    and @has_every_word(passage.lines)
    and @is_inside(frame.area)
    and @has_no_gap()
    and any part: Part { @is_broken_at(passage.lines, frame, part) }
}

// Where its bands begin and end, in specks below the label's center.
spec fn Paragraph.top(self) -> Int { @middle - @lines.size * @size.units * (font.line_height / 2) }
spec fn Paragraph.bottom(self) -> Int { 2 * @middle - @top() }

// Each paragraph comes right below the one before, and together they're centered from top to
// bottom.
spec fn are_stacked(paragraphs: [Paragraph]) -> Bool {
  paragraphs.size > 0
    and paragraphs[0].top() == -paragraphs[paragraphs.size - 1].bottom()
    and every at in 1..paragraphs.size { paragraphs[at].top() == paragraphs[at - 1].bottom() }
}

// All that's asked of a label's text, apart from its size.
pub spec fn Block.is_setting_of(self, passages: [Passage], frame: Frame, smallest: Points) -> Bool {
  @paragraphs.size == passages.size
    and are_stacked(@paragraphs)
    and every at, paragraph in @paragraphs {
      paragraph.is_setting_of(passages[at], frame, Scale { label: @size, smallest })
    }
}

// Whether that's a true reason to turn the text down. `none_fits` says that no allowed size fits.
pub spec fn Problem.is_true_of(self, passages: [Passage], none_fits: Bool) -> Bool {
  match self {
    :blank => every passage in passages { texts_in(passage.lines).is_empty() }
    :no_lettering(character) => any passage in passages {
      lacks_lettering(passage.lines, character)
    }
    :word_too_wide(_, _) | :too_much_text(_) => none_fits
  }
}

pub fn set(passages: [Passage], frame: Frame, sizes: Sizes) -> Block {
  require not sizes.is_empty()

  spec least = sizes[sizes.size - 1]
  claim if succeeds {
    result.is_setting_of(passages, frame, least)
      and any paragraph in result.paragraphs { not paragraph.lines.is_empty() }
  }

  claim if succeeds { sizes.has(result.size) }
  claim if succeeds {
    every size in sizes {
      size <= result.size or not can_fit(passages, frame, Scale { label: size, smallest: least })
    }
  }

  claim if fails problem {
    problem.is_true_of(passages, every size in sizes {
      not can_fit(passages, frame, Scale { label: size, smallest: least })
    })
  }

  Prepared { texts, groups } = prepare(passages)
  if groups.all(group => group.words.is_empty()) { fail Problem.blank }
  smallest = sizes[sizes.size - 1]
  best = stack.largest_fit(groups, frame, sizes)
  prove every size in sizes {
    if can_fit(passages, frame, Scale { label: size, smallest }) {
      best is some(found) and found.size >= size
    }
  } by {
    same_groups_fit(groups, passages, frame, Scale { label: size, smallest })
  }

  found = best else fail explain(texts, groups, frame, smallest)
  paragraphs = List.filled_by(
    groups.size,
    at => lay_out(texts[at], groups[at].words, passages[at].style.weight, frame, found.way[at]),
  )

  prove every at, paragraph in paragraphs {
    paragraph.is_setting_of(passages[at], frame, Scale { label: found.size, smallest })
  } by {
    prove paragraph.is_broken_at(passages[at].lines, frame, found.way[at])
  }

  proof parts_are_stacked(paragraphs, found.way, groups, frame, Scale {
    label: found.size,
    smallest,
  })

  Block { size: found.size, paragraphs }
}

// Joins the words of each line that `found` has, and says where the line goes.
fn lay_out(
  texts: [Str],
  words: [MeasuredWord],
  weight: Weight,
  frame: Frame,
  found: Part,
) -> Paragraph {
  proved require are_widths(words, texts, weight) and frame.fits(words, found.slot, found.breaks)
  claim result.size == found.slot.size
    and result.weight == weight
    and result.middle == found.slot.middle()
  claim result.lines.size == found.slot.count
  claim every at, line in result.lines {
    found.breaks[at] < found.breaks[at + 1] <= texts.size
      and line.text == texts[found.breaks[at]..found.breaks[at + 1]].join(" ")
  }

  claim result.lines.map(line => line.text.bytes).join(" ") == texts.join(" ")
  claim result.is_inside(frame.area)
  claim result.has_no_gap()

  count = found.slot.count
  var placed = List<Line>()
  for line in 0..count {
    invariant placed.size == line
      and found.breaks[line] <= texts.size
      and (line == 0) == (found.breaks[line] == 0)
    invariant placed.map(each => each.text.bytes).join(" ") == texts[..found.breaks[line]].join(" ")

    (start, end) = (found.breaks[line], found.breaks[line + 1])
    text = texts[start..end].join(" ")
    width = font.width(text, weight)
    proof joined_width(words, texts, weight, start, end)
    proof fit.line_is_inside(frame, words, found.slot, found.breaks, line, width)
    proof if start > 0 { join_in_two(texts, start, end) }
    left = frame.line_start(found.slot, width)
    placed.push(Line { text, left, baseline: fit.baseline(line, count) })
  }

  Paragraph { size: found.slot.size, weight, middle: found.slot.middle(), lines: placed }
}

// Blames the widest word if it wouldn't fit even alone, on a label that's tall enough for a line.
// When the label has the smallest size, so has every line.
fn explain(texts: [List<Str>], groups: [Group], frame: Frame, smallest: Points) -> Problem {
  claim result is :word_too_wide(_, _) | :too_much_text(_)

  widths = groups.flat_map(group => group.words.map(word => word.width))
  widest = widths.find_max_by(width => width) else panic("there's a word")
  if fits_alone(0, frame, smallest) and not fits_alone(widths[widest], frame, smallest) {
    :word_too_wide(texts.flat_map(each => copy each)[widest], smallest)
  } else {
    :too_much_text(smallest)
  }
}

fn fits_alone(width: Size, frame: Frame, size: Points) -> Bool {
  group = Group { percent: 100, words: [MeasuredWord { width, starts_line: true }] }
  stack.largest_fit([group], frame, [size]) is not none
}
