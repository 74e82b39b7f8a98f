import ./template { NoSuchColumn, merged }

test "a slip in a line is refused" {
  expect merged([each(`{a`, `a}`, `{}`, `{a{b}`, `{a}}`)], ["", "", ""]) fails StrayBrace { .. }

  expect merged([`{z}`], ["", "", ""]) fails NoSuchColumn {}
}

test "only a field of the layout can be kept together" {
  expect merged([`{a} b {{b}}`], ["", "", ""], ["a", "b"]) fails NothingToKeep { name: "b" }
}
