test "all of printable ASCII can be drawn" {
  for byte in u8(' ')..=u8('~') { expect can_draw(Char(byte)) }
  expect not can_draw('\t') and not can_draw('東')
}

// Fitting looks only at widths and line heights, so this is what keeps the ink inside a label.
test "every glyph's ink stays inside its own box" {
  for character, drawn in glyphs {
    if drawn.path.is_empty() { continue }
    ink = strokes.bounds(drawn.path)
    reach = pen_width / 2
    expect (character, ink.left >= reach, ink.right + reach <= drawn.width)
      == (character, true, true)
    expect (character, ink.top + reach <= ascent, ink.bottom - reach >= -descent)
      == (character, true, true)
  }
}

test "no character is drawn twice in glyphs.txt" {
  names = drawings.lines().filter_map(line => line.words().first()).filter(name => name != "//")
  expect Set.of(names).size == names.size
}

test "letters have their own widths" {
  expect width("i") < width("n") < width("m")
  expect width("in m") == width("i") + width("n") + space_width + width("m")
}
