// The tests of closing up, dividing and fields use these helpers too.
import ./typeset { Words }

pub data NoSuchColumn {}

// The columns are a, b and c.
pub fn template_of(wanted: Layout) -> Template {
  parse(wanted, name => match name {
    "#copy" => Source.number
    "#copies" => Source.copies
    else => Source.column("abc".find_bytes(name) else fail NoSuchColumn {})
  })
}

pub const numbering = Numbering { number: 1002, copies: 1200 }

pub fn merged_words(lines: [Text], cells: [Text], keep_together: [Text] = []) -> List<Words> {
  wanted = Layout { lines: lines.map(line => layout.Entry.plain(line)), keep_together }
  template_of(wanted).merge(cells, numbering).flat_map(passage => copy passage.lines)
}

pub fn merged(lines: [Text], cells: [Text], keep_together: [Text] = []) -> List<Text> {
  merged_words(lines, cells, keep_together).map(words => words.join(" "))
}

test "fields are filled in, and a doubled brace prints as one" {
  expect merged([`Dear {a},`, `{b} {{{c}}}`], ["Ann ", "x", "y"]) == ["Dear Ann,", `x {y}`]
}

test "a cell's own braces are just text" { expect merged([`{a}`], [`{b}`, "x", "y"]) == [`{b}`] }

test "spaces are evened out, but a no-break space is kept" {
  expect merged([`{a}`], ["a \t b\u{202f}c \u{a0} d", "", ""]) == ["a b\u{a0}c d"]
}

test "an accent joins its letter, and a soft hyphen is dropped" {
  expect merged([`{a}`], ["Zoe\u{308} Mar\u{ad}tin", "", ""]) == ["Zoë Martin"]
}

fn visible(text: Str) -> Text {
  var kept = ""
  for character in text.chars {
    if not character.is_space() and not unicode.is_default_ignorable(character) {
      kept.push_char(character)
    }
  }

  unicode.nfd(kept)
}

test "merging loses nothing that can be seen" (a: Text, b: Text, c: Text) {
  expect visible(merged([`{a}`, `{b} {c}`], [a, b, c]).join("")) == visible(a + b + c)
}

test "a column's name may have a line break in it, as a spreadsheet's heading can" {
  wanted = Layout { lines: [:plain("to \{Post\ncode}")] }
  pattern = parse(wanted, name => if name == "Post\ncode" {
    Source.column(0)
  } else {
    fail NoSuchColumn {}
  })

  expect pattern.merge(["CB7"], numbering)[0].lines == [["to", "CB7"]]
}

test "every line that comes from one of the layout's has its style" {
  wanted = layout.parse(
    `{"lines": ["{a}", {"text": "{b}\nx", "size_percent": 50}, {"text": "{c}", "size_percent": 70}, "y"]}`
  )
  expect template_of(wanted).merge(["Jam", "Keep cool\nEat soon", ""], numbering) == [
    Passage { lines: [["Jam"]] },
    Passage { style: Style { percent: 50 }, lines: [["Keep", "cool"], ["Eat", "soon"], ["x"]] },
    Passage { lines: [["y"]] },
  ]
}

test "the label's number goes wherever a field can" {
  expect merged_words(
    [`{#copy}/{#copies} {#copy}`, `Attn: {b}` + "\n" + `{b} {#copy}`, `{a}{#copy}`],
    ["Old Hall", "", ""],
    ["#COPY", "a"],
  ) == [["1002/1200", "1002"], ["1002"], ["Old Hall1002"]]
}
