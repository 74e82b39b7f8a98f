fn with_settings(settings: Str) -> Layout { parse(`{"lines": ["x"], ` + settings + `}`) }

test "sizes step down, and end with the smallest" {
  expect with_settings(`"largest_size": 7`).sizes() == [7, 6.5, 6]
  expect with_settings(`"largest_size": 11, "size_step": 2`).sizes() == [11, 9, 7, 6]
  expect with_settings(`"largest_size": 6`).sizes() == [6]
}

test "the padding and the alignment suit the label" {
  disc = Shape { half_width: 9000, half_height: 9000, radius: 9000 }
  card = Shape { ..disc, radius: 1000 }
  layout = with_settings(`"padding_mm": 1.5`)
  expect layout.frame(disc)
    == Frame { area: Shape { half_width: 7500, half_height: 7500, radius: 7500 }, align: :center }
  expect layout.frame(card).align == :left
  expect with_settings(`"align": "right"`).frame(disc).align == :right
  expect with_settings(`"padding_mm": 9`).frame(card) fails NoRoom {}
}

test "settings that can't be right are refused" {
  setting = each(
    `"smallest_size": 13`,
    `"size_step": 0`,
    `"largest_size": 9.25`,
    `"padding_mm": -1`,
    `"size": 9`,
    `"keep_together": "x"`,
    `"keep_together": [1]`,
    `"keep_together": null`,
  )
  expect with_settings(setting) fails json.Error { .. }
  expect parse(`{"lines": []}`) fails json.Error { path: "lines", .. }
}

test "a line is a string, or an object that needs only its text" {
  lines = parse(`{"lines": ["a", {"text": "a"}, {"text": "a", "wrap": false}]}`).lines
  expect lines.map(entry => entry.line().wrap) == [true, true, false]
  expect lines[0].line() == lines[1].line()
}
