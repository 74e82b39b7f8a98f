data NoSuchColumn {}

// The columns are a, b and c.
fn merged(lines: [Text], cells: [Text]) -> List<Text> {
  parse(lines, name => "abc".find_bytes(name) else fail NoSuchColumn {}).merge(cells)
}

test "fields are filled in, and a doubled brace prints as one" {
  expect merged([`Dear {a},`, `{b} {{{c}}}`], ["Ann ", "x", "y"]) == ["Dear Ann,", `x {y}`]
}

test "a cell's own braces are just text" { expect merged([`{a}`], [`{b}`, "x", "y"]) == [`{b}`] }

test "a line whose fields are all empty is closed up, with its fixed words" {
  empty = each("", " ", "\u{a0}", "\u{200b}", "\r\n")
  expect merged([`{a}`, `Attn: {b}`, `{b}, {b}`, "", `{b} {c}`, "AIR MAIL"], ["Ann", empty, "Ely"])
    == ["Ann", "Ely", "AIR MAIL"]
}

test "a cell can hold several lines, and its empty ones are closed up" {
  line_break = each("\n", "\r\n", "\n \n", "\u{b}", "\u{2028}")
  expect merged([`{a}`], ["Flat 2{line_break}1 High St", "", ""]) == ["Flat 2", "1 High St"]
}

test "spaces are evened out, but a no-break space is kept" {
  expect merged([`{a}`], ["a \t b\u{202f}c \u{a0} d", "", ""]) == ["a b\u{a0}c d"]
}

test "an accent joins its letter, and a soft hyphen is dropped" {
  expect merged([`{a}`], ["Zoe\u{308} Mar\u{ad}tin", "", ""]) == ["Zoë Martin"]
}

test "a slip in a line is refused" {
  expect merged([each(`{a`, `a}`, `{}`, `{a{b}`, `{a}}`)], ["", "", ""]) fails StrayBrace { .. }
  expect merged([`{z}`], ["", "", ""]) fails NoSuchColumn {}
}

fn visible(text: Str) -> Text {
  var kept = ""
  for character in text.chars {
    if not character.is_space() and not unicode.is_default_ignorable(character) {
      kept.push_char(character)
    }
  }

  unicode.nfd(kept)
}

test "merging loses nothing that can be seen" (a: Text, b: Text, c: Text) {
  expect visible(merged([`{a}`, `{b} {c}`], [a, b, c]).join("")) == visible(a + b + c)
}

table Part | written: Str | column: Int? {
  fixed    | "to"         | none
  first    | `{a}`        | 0
  second   | `{b}`        | 1
  third    | `{c}`        | 2
}

test "just the empty lines are closed up, and the rest keep their order" (
  lines: List<List<Part>>,
  is_filled: [Bool; 3],
) {
  cells = List.filled_by(3, at => if is_filled[at] { "cell{at}" } else { "" })
  var expected = List<Text>()
  for parts in lines {
    columns = parts.filter_map(part => part.column)
    if parts.is_empty() or (not columns.is_empty() and not columns.any(at => is_filled[at])) {
      continue
    }

    words = parts.map(part => if part.column is some(at) { copy cells[at] } else { "to" })
    expected.push(words.filter(word => word != "").join(" "))
  }

  written = lines.map(parts => parts.map(part => part.written).join(" "))
  expect merged(written, cells) == expected

  // The label is the same however the layout's lines are divided.
  expect merged([written.join(each("\n", "\r\n", "\u{2028}"))], cells) == expected
}

test "a line break in the layout starts a line that's closed up by itself" {
  expect merged(["AIR MAIL\n" + `{b}`, `{a}`], ["Ann", "", ""]) == ["AIR MAIL", "Ann"]
  expect merged([`{a}` + "\n" + `Attn: {b}`], ["Ann", "", ""]) == ["Ann"]
}

test "a column's name may have a line break in it, as a spreadsheet's heading can" {
  pattern =
    parse(["to \{Post\ncode}"], name => if name == "Post\ncode" { 0 } else { fail NoSuchColumn {} })
  expect pattern.merge(["CB7"]) == ["to CB7"]
}
