import ./characters { tidy }
import ./layout { Layout }
import ./template { merged, numbering, template_of }

test "a line whose fields are all empty is closed up, with its fixed words" {
  empty = each("", " ", "\u{a0}", "\u{200b}", "\r\n")
  expect merged([`{a}`, `Attn: {b}`, `{b}, {b}`, "", `{b} {c}`, "AIR MAIL"], ["Ann", empty, "Ely"])
    == ["Ann", "Ely", "AIR MAIL"]
}

test "a cell can hold several lines, and its empty ones are closed up" {
  line_break = each("\n", "\r\n", "\n \n", "\u{b}", "\u{2028}")
  expect merged([`{a}`], ["Flat 2{line_break}1 High St", "", ""]) == ["Flat 2", "1 High St"]
}

table Part | written: Str | column: Int? {
  fixed    | "to"         | none
  first    | `{a}`        | 0
  second   | `{b}`        | 1
  third    | `{c}`        | 2
}

test "just the empty lines are closed up, and the rest keep their order" (
  lines: List<List<Part>>,
  is_filled: [Bool; 3],
) {
  cells = List.filled_by(3, at => if is_filled[at] { "cell{at}" } else { "" })
  var expected = List<Text>()
  for parts in lines {
    columns = parts.filter_map(part => part.column)
    if parts.is_empty() or (not columns.is_empty() and not columns.any(at => is_filled[at])) {
      continue
    }

    words = parts.map(part => if part.column is some(at) { copy cells[at] } else { "to" })
    expected.push(words.filter(word => word != "").join(" "))
  }

  written = lines.map(parts => parts.map(part => part.written).join(" "))
  if not written.is_empty() { expect merged(written, cells) == expected }

  // The label is the same however the layout's lines are divided.
  expect merged([written.join(each("\n", "\r\n", "\u{2028}"))], cells) == expected
}

test "a line break in the layout starts a line that's closed up by itself" {
  expect merged(["AIR MAIL\n" + `{b}`, `{a}`], ["Ann", "", ""]) == ["AIR MAIL", "Ann"]
  expect merged([`{a}` + "\n" + `Attn: {b}`], ["Ann", "", ""]) == ["Ann"]
}

test "the count is plain digits, and its line is never closed up" {
  expect merged([`Attn: {b} {#copies}`, `{b}`, `({#copies}{#copies}) {{#copies}}`], ["", "", ""])
    == ["Attn: 1200", `(12001200) {#copies}`]
}

test "fields with joins between them read as a list of those that have text" (
  is_filled: List<Bool>,
) {
  empty = each("", " ", "\u{a0}", "\u{200b}", "\r\n")
  fields = is_filled.map(has_text => if has_text { `{a}` } else { `{b}` })
  listed = is_filled.filter(has_text => has_text).map(_ => "Ely").join(", ")
  line = fields.join(each(", ", ",   "))
  expect merged([line], ["Ely", empty, ""], if is_filled.has(true) { each([], ["a"]) } else { [] })
    == if listed.is_empty() { [] } else { [listed] }
}

table Between  | written: Str | printed: Str | is_join: Bool {
  join         | ", "         | ", "         | true
  wide_join    | ",  "        | ", "         | true
  nothing      | ""           | ""           | false
  space        | " "          | " "          | false
  bare_comma   | ","          | ","          | false
  space_first  | " , "        | " , "        | false
  two_commas   | ", , "       | ", , "       | false
  with_word    | ", to "      | ", to "      | false
  with_tab     | ",\t"        | ", "         | false
  no_break     | ",\u{a0}"    | ",\u{a0}"    | false
  brace_after  | `, {{`       | `, {`        | false
  brace_before | `}}, `       | `}, `        | false
  semicolon    | "; "         | "; "         | false
}

table Field | written: Str | printed: Str {
  town      | `{a}`        | "Ely"
  empty     | `{b}`        | ""
  comma     | `{c}`        | ","
  number    | `{#copy}`    | "1002"
}

// Each field comes after some fixed text, and `end` comes after the last.
test "a join is printed just when it has text to join, and all else stays" (
  parts: List<(Between, Field)>,
  end: Between,
  wrap: Bool,
) {
  var text = "", expected = "", has_text = false
  for at, (between, field) in parts {
    text.add(between.written + field.written)
    if at > 0 and between.is_join {
      if has_text and parts[at..].any(later => later.1 is not :empty) { expected.add(", ") }
      has_text = false
    } else {
      expected.add(between.printed)
    }

    expected.add(field.printed)
    has_text = has_text or field is not :empty
  }

  if parts.all(part => part.1 is :empty) { return }
  wanted = Layout { lines: [:styled(layout.StyledLine { text: text + end.written, wrap })] }
  expect template_of(wanted)
      .merge(["Ely", "", ","], numbering)[0].lines
      .map(words => words.join(" "))
    == [tidy(expected + end.printed)]
}

test "a join goes by the fields of its own line of the layout" {
  expect merged([`{a}, {b}` + "\n" + `{c}, ` + "\n" + `, {a}`], ["Ely", "", "UK"])
    == ["Ely", "UK,", ", Ely"]
  expect merged([`{a}, {b}, {c}`], ["Flat 2\nMill Lane", "", "Ely"]) == ["Flat 2", "Mill Lane, Ely"]
}
