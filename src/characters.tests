// These are what tidying looks at.
const awkward = ['a', 'e', ' ', '\t', '\n', '\u{a0}', '\u{202f}', '\u{2003}', '\u{200b}', '\u{301}']

pub fn awkward_text(picks: [u8]) -> Text {
  picks.map(pick => "{awkward[Int(pick) % awkward.size]}").join("")
}

test "a cell is blank just when tidying leaves nothing of it" (picks: List<u8>, other: Text) {
  text = each(awkward_text(picks), other)
  expect is_blank(text) == tidy(text).is_empty()
}
