import ./characters { awkward_text, tidy }
import ./typeset { Words }

data NoSuchColumn {}

// The columns are a, b and c.
fn template_of(wanted: Layout) -> Template {
  parse(wanted, name => match name {
    "#copy" => Source.number
    "#copies" => Source.copies
    else => Source.column("abc".find_bytes(name) else fail NoSuchColumn {})
  })
}

const place = Place { number: 1002, copies: 1200 }

fn merged_words(lines: [Text], cells: [Text], keep_together: [Text] = []) -> List<Words> {
  wanted = Layout { lines: lines.map(line => layout.Entry.plain(line)), keep_together }
  template_of(wanted).merge(cells, place).flat_map(passage => copy passage.lines)
}

fn merged(lines: [Text], cells: [Text], keep_together: [Text] = []) -> List<Text> {
  merged_words(lines, cells, keep_together).map(words => words.join(" "))
}

test "fields are filled in, and a doubled brace prints as one" {
  expect merged([`Dear {a},`, `{b} {{{c}}}`], ["Ann ", "x", "y"]) == ["Dear Ann,", `x {y}`]
}

test "a cell's own braces are just text" { expect merged([`{a}`], [`{b}`, "x", "y"]) == [`{b}`] }

test "a line whose fields are all empty is closed up, with its fixed words" {
  empty = each("", " ", "\u{a0}", "\u{200b}", "\r\n")
  expect merged([`{a}`, `Attn: {b}`, `{b}, {b}`, "", `{b} {c}`, "AIR MAIL"], ["Ann", empty, "Ely"])
    == ["Ann", "Ely", "AIR MAIL"]
}

test "a cell can hold several lines, and its empty ones are closed up" {
  line_break = each("\n", "\r\n", "\n \n", "\u{b}", "\u{2028}")
  expect merged([`{a}`], ["Flat 2{line_break}1 High St", "", ""]) == ["Flat 2", "1 High St"]
}

test "spaces are evened out, but a no-break space is kept" {
  expect merged([`{a}`], ["a \t b\u{202f}c \u{a0} d", "", ""]) == ["a b\u{a0}c d"]
}

test "an accent joins its letter, and a soft hyphen is dropped" {
  expect merged([`{a}`], ["Zoe\u{308} Mar\u{ad}tin", "", ""]) == ["Zoë Martin"]
}

test "a slip in a line is refused" {
  expect merged([each(`{a`, `a}`, `{}`, `{a{b}`, `{a}}`)], ["", "", ""]) fails fields.StrayBrace {
    ..,
  }

  expect merged([`{z}`], ["", "", ""]) fails NoSuchColumn {}
}

fn visible(text: Str) -> Text {
  var kept = ""
  for character in text.chars {
    if not character.is_space() and not unicode.is_default_ignorable(character) {
      kept.push_char(character)
    }
  }

  unicode.nfd(kept)
}

test "merging loses nothing that can be seen" (a: Text, b: Text, c: Text) {
  expect visible(merged([`{a}`, `{b} {c}`], [a, b, c]).join("")) == visible(a + b + c)
}

table Part | written: Str | column: Int? {
  fixed    | "to"         | none
  first    | `{a}`        | 0
  second   | `{b}`        | 1
  third    | `{c}`        | 2
}

test "just the empty lines are closed up, and the rest keep their order" (
  lines: List<List<Part>>,
  is_filled: [Bool; 3],
) {
  cells = List.filled_by(3, at => if is_filled[at] { "cell{at}" } else { "" })
  var expected = List<Text>()
  for parts in lines {
    columns = parts.filter_map(part => part.column)
    if parts.is_empty() or (not columns.is_empty() and not columns.any(at => is_filled[at])) {
      continue
    }

    words = parts.map(part => if part.column is some(at) { copy cells[at] } else { "to" })
    expected.push(words.filter(word => word != "").join(" "))
  }

  written = lines.map(parts => parts.map(part => part.written).join(" "))
  if not written.is_empty() { expect merged(written, cells) == expected }

  // The label is the same however the layout's lines are divided.
  expect merged([written.join(each("\n", "\r\n", "\u{2028}"))], cells) == expected
}

test "a line break in the layout starts a line that's closed up by itself" {
  expect merged(["AIR MAIL\n" + `{b}`, `{a}`], ["Ann", "", ""]) == ["AIR MAIL", "Ann"]
  expect merged([`{a}` + "\n" + `Attn: {b}`], ["Ann", "", ""]) == ["Ann"]
}

test "a column's name may have a line break in it, as a spreadsheet's heading can" {
  wanted = Layout { lines: [:plain("to \{Post\ncode}")] }
  pattern = parse(wanted, name => if name == "Post\ncode" {
    Source.column(0)
  } else {
    fail NoSuchColumn {}
  })

  expect pattern.merge(["CB7"], place)[0].lines == [["to", "CB7"]]
}

test "a line may be broken at any space but a no-break one" {
  expect merged_words([`to {a}`], ["a\tb\u{2003}c\u{202f}d e-f", "", ""])
    == [["to", "a", "b", "c\u{a0}d", "e-f"]]
}

test "a kept cell is one word wherever it's printed, along with what touches it" {
  expect merged_words([`{a} {b} {b} x`, `to ({b}){a}`], ["Old Town", " CB7 \t4DL ", ""], ["B"])
    == [["Old", "Town", "CB7 4DL", "CB7 4DL", "x"], ["to", "(CB7 4DL)Old", "Town"]]
}

test "a line break in a kept cell still starts a new line" {
  expect merged_words([`to {a} x`], ["Flat 2 \r\n 1 High St", "", ""], ["a"])
    == [["to", "Flat 2"], ["1 High St", "x"]]
}

test "keeping cells together doesn't change the text" (picks: [List<u8>; 3]) {
  cells = picks.map(each => awkward_text(each))
  lines: List<Text> = [`{a}{b} {c}`, `({c}) {a}`]
  expect merged(lines, cells, each(["a"], ["b", "c"], ["a", "b", "c"])) == merged(lines, cells)
}

test "a kept cell doesn't change how the rest of its line is divided" (picks: [List<u8>; 2]) {
  cells: List<Text> = [awkward_text(picks[0]), awkward_text(picks[1]), "x"]
  lines: List<Text> = [`{a}{b} {c} {a}`]
  expect merged_words(lines, cells, ["c"]) == merged_words(lines, cells)
}

test "only a field of the layout can be kept together" {
  expect merged([`{a} b {{b}}`], ["", "", ""], ["a", "b"]) fails fields.NothingToKeep { name: "b" }
}

test "a line that doesn't wrap is one word, up to each line break in it" {
  wanted = layout.parse(`{"lines": [{"text": "c/o  {a} x\nAttn: {b}", "wrap": false}, "{c}"]}`)
  expect template_of(wanted).merge(["Acme Ltd\nUnit 4", "", "Mill Lane"], place)[0].lines
    == [["c/o Acme Ltd"], ["Unit 4 x"], ["Mill", "Lane"]]
}

test "every line that comes from one of the layout's has its style" {
  wanted = layout.parse(
    `{"lines": ["{a}", {"text": "{b}\nx", "size_percent": 50}, {"text": "{c}", "size_percent": 70}, "y"]}`
  )
  expect template_of(wanted).merge(["Jam", "Keep cool\nEat soon", ""], place) == [
    Passage { lines: [["Jam"]] },
    Passage { style: Style { percent: 50 }, lines: [["Keep", "cool"], ["Eat", "soon"], ["x"]] },
    Passage { lines: [["y"]] },
  ]
}

test "the count is plain digits, and its line is never closed up" {
  expect merged([`Attn: {b} {#copies}`, `{b}`, `({#copies}{#copies}) {{#copies}}`], ["", "", ""])
    == ["Attn: 1200", `(12001200) {#copies}`]
}

test "the label's number goes wherever a field can" {
  expect merged_words(
    [`{#copy}/{#copies} {#copy}`, `Attn: {b}` + "\n" + `{b} {#copy}`, `{a}{#copy}`],
    ["Old Hall", "", ""],
    ["#COPY", "a"],
  ) == [["1002/1200", "1002"], ["1002"], ["Old Hall1002"]]
}

test "fields with joins between them read as a list of those that have text" (
  is_filled: List<Bool>,
) {
  empty = each("", " ", "\u{a0}", "\u{200b}", "\r\n")
  fields = is_filled.map(has_text => if has_text { `{a}` } else { `{b}` })
  listed = is_filled.filter(has_text => has_text).map(_ => "Ely").join(", ")
  line = fields.join(each(", ", ",   "))
  expect merged([line], ["Ely", empty, ""], if is_filled.has(true) { each([], ["a"]) } else { [] })
    == if listed.is_empty() { [] } else { [listed] }
}

table Between  | written: Str | printed: Str | is_join: Bool {
  join         | ", "         | ", "         | true
  wide_join    | ",  "        | ", "         | true
  nothing      | ""           | ""           | false
  space        | " "          | " "          | false
  bare_comma   | ","          | ","          | false
  space_first  | " , "        | " , "        | false
  two_commas   | ", , "       | ", , "       | false
  with_word    | ", to "      | ", to "      | false
  with_tab     | ",\t"        | ", "         | false
  no_break     | ",\u{a0}"    | ",\u{a0}"    | false
  brace_after  | `, {{`       | `, {`        | false
  brace_before | `}}, `       | `}, `        | false
  semicolon    | "; "         | "; "         | false
}

table Field | written: Str | printed: Str {
  town      | `{a}`        | "Ely"
  empty     | `{b}`        | ""
  comma     | `{c}`        | ","
  number    | `{#copy}`    | "1002"
}

// Each field comes after some fixed text, and `end` comes after the last.
test "a join is printed just when it has text to join, and all else stays" (
  parts: List<(Between, Field)>,
  end: Between,
  wrap: Bool,
) {
  var text = "", expected = "", has_text = false
  for at, (between, field) in parts {
    text.add(between.written + field.written)
    if at > 0 and between.is_join {
      if has_text and parts[at..].any(later => later.1 is not :empty) { expected.add(", ") }
      has_text = false
    } else {
      expected.add(between.printed)
    }

    expected.add(field.printed)
    has_text = has_text or field is not :empty
  }

  if parts.all(part => part.1 is :empty) { return }
  wanted = Layout { lines: [:styled(layout.Line { text: text + end.written, wrap })] }
  expect template_of(wanted).merge(["Ely", "", ","], place)[0].lines.map(words => words.join(" "))
    == [tidy(expected + end.printed)]
}

test "a join goes by the fields of its own line of the layout" {
  expect merged([`{a}, {b}` + "\n" + `{c}, ` + "\n" + `, {a}`], ["Ely", "", "UK"])
    == ["Ely", "UK,", ", Ely"]
  expect merged([`{a}, {b}, {c}`], ["Flat 2\nMill Lane", "", "Ely"]) == ["Flat 2", "Mill Lane, Ely"]
}
