import unicode

test "all of printable ASCII can be drawn" {
  for byte in u8(' ')..=u8('~') { expect can_draw(Char(byte)) }
  expect not can_draw('\t') and not can_draw('東')
}

// Fitting looks only at widths and line heights, so this is what keeps the ink inside a label.
test "every glyph's ink stays inside its own box" {
  weight = each(Weight.all)
  expect glyphs.keys().filter(each => not glyph(each, weight).is_inside_its_box(weight)) == []
}

fn Glyph.is_inside_its_box(self, weight: Weight) -> Bool {
  ink = strokes.bounds(@path)
  reach = weight.pen_width / 2
  @path.is_empty()
    or (reach <= ink.left
      and ink.right + reach <= @width
      and -descent <= ink.bottom - reach
      and ink.top + reach <= ascent)
}

test "a bold letter is the same drawing, from a pen one and a half times as wide" {
  expect 2 * Weight.bold.pen_width == 3 * Weight.regular.pen_width
  for byte in u8(' ')..=u8('~') {
    expect glyph(Char(byte), :bold).path == strokes.shifted(glyph(Char(byte), :regular).path, 18, 0)
  }

  expect glyphs.all((character, regular) => glyph(character, :bold).path.size == regular.path.size)
}

test "no character is drawn twice in glyphs.txt" {
  names = drawings.lines().filter_map(line => line.words().first()).filter(name => name != "//")
  expect Set.of(names).size == names.size
}

test "letters have their own widths" {
  weight = each(Weight.all)
  expect width("i", weight) < width("n", weight) < width("m", weight)
  expect width("in m", weight)
    == width("i", weight) + width("n", weight) + space_width + width("m", weight)
}

test "names from across Europe and Vietnam can be drawn, in either case" {
  letters = "àáâãäåæçèéêëìíîïðñòóôõöøùúûüýþÿßāăąćċčďđēėęěğġģħīįıķĺļľłńņňŋőœŕřśşšșțťūůűųŵŷźżžơưạảấầẩẫậắằẳẵặếệịọốộớợụứựỳỵỹ"
  expect (letters + unicode.upper(letters)).char_list().filter(letter => not can_draw(letter)) == []
}

test "an accent is drawn, and replaces the dot of an i" {
  weight = each(Weight.all)
  expect glyph('é', weight).path.size > glyph('e', weight).path.size
  expect glyph('é', weight).path != glyph('è', weight).path
  expect glyph('í', weight).path.size == glyph('ı', weight).path.size + 2
}
