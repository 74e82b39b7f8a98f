import unicode

test "all of printable ASCII can be drawn" {
  for byte in u8(' ')..=u8('~') { expect can_draw(Char(byte)) }
  expect not can_draw('\t') and not can_draw('東')
}

// Fitting looks only at widths and line heights, so this is what keeps the ink inside a label.
test "every glyph's ink stays inside its own box" {
  expect glyphs.keys().filter(character => not glyph(character).is_inside_its_box()) == []
}

fn Glyph.is_inside_its_box(self) -> Bool {
  ink = strokes.bounds(@path)
  reach = pen_width / 2
  @path.is_empty()
    or (reach <= ink.left
      and ink.right + reach <= @width
      and -descent <= ink.bottom - reach
      and ink.top + reach <= ascent)
}

test "no character is drawn twice in glyphs.txt" {
  names = drawings.lines().filter_map(line => line.words().first()).filter(name => name != "//")
  expect Set.of(names).size == names.size
}

test "letters have their own widths" {
  expect width("i") < width("n") < width("m")
  expect width("in m") == width("i") + width("n") + space_width + width("m")
}

test "names from across Europe and Vietnam can be drawn, in either case" {
  letters = "àáâãäåæçèéêëìíîïðñòóôõöøùúûüýþÿßāăąćċčďđēėęěğġģħīįıķĺļľłńņňŋőœŕřśşšșțťūůűųŵŷźżžơưạảấầẩẫậắằẳẵặếệịọốộớợụứựỳỵỹ"
  expect (letters + unicode.upper(letters)).char_list().filter(letter => not can_draw(letter)) == []
}

test "an accent is drawn, and replaces the dot of an i" {
  expect glyph('é').path.size > glyph('e').path.size
  expect glyph('é').path != glyph('è').path
  expect glyph('í').path.size == glyph('ı').path.size + 2
}
