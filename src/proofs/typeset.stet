// What joining words with spaces does to their text and their width, and what a fit of groups says
// of their passages.
part of typeset

proof fn joined_width(
  words: [MeasuredWord],
  texts: [Str],
  weight: font.Weight,
  start: Int,
  end: Int,
) {
  require are_widths(words, texts, weight) and 0 <= start < end <= texts.size
  decreases end - start

  spec joined = texts[start..end].join(" ")
  claim is_utf8(joined) and joined.size > 0
  claim font.total_width(joined, weight) == wrap.line_width(words, start, end)

  if end > start + 1 {
    joined_width(words, texts, weight, start, end - 1)
    before = texts[start..end - 1].join(" ")
    font.space_adds_its_width(before, texts[end - 1], weight)
  }
}

proof fn join_in_two(texts: [Str], middle: Int, end: Int) {
  require 0 < middle < end <= texts.size
  decreases end - middle
  claim texts[..end].join(" ") == texts[..middle].join(" ") + " " + texts[middle..end].join(" ")

  if end > middle + 1 { join_in_two(texts, middle, end - 1) }
}

proof fn same_groups_fit(groups: [Group], passages: [Passage], frame: Frame, scale: Scale) {
  require are_groups_of(groups, passages) and can_fit(passages, frame, scale)
  claim any way: Way { stack.fits(way, groups, frame, scale) }
}

proof fn parts_are_stacked(
  paragraphs: [Paragraph],
  way: [Part],
  groups: [Group],
  frame: Frame,
  scale: Scale,
) {
  require stack.fits(way, groups, frame, scale) and 0 < paragraphs.size == way.size
  require every at, paragraph in paragraphs {
    slot = way[at].slot
    paragraph.size == slot.size
      and paragraph.middle == slot.middle()
      and paragraph.lines.size == slot.count
  }

  claim are_stacked(paragraphs)
}
