import ./characters { awkward_text }
import ./layout
import ./template { merged, merged_words, numbering, template_of }

test "a line may be broken at any space but a no-break one" {
  expect merged_words([`to {a}`], ["a\tb\u{2003}c\u{202f}d e-f", "", ""])
    == [["to", "a", "b", "c\u{a0}d", "e-f"]]
}

test "a kept cell is one word wherever it's printed, along with what touches it" {
  expect merged_words([`{a} {b} {b} x`, `to ({b}){a}`], ["Old Town", " CB7 \t4DL ", ""], ["B"])
    == [["Old", "Town", "CB7 4DL", "CB7 4DL", "x"], ["to", "(CB7 4DL)Old", "Town"]]
}

test "a line break in a kept cell still starts a new line" {
  expect merged_words([`to {a} x`], ["Flat 2 \r\n 1 High St", "", ""], ["a"])
    == [["to", "Flat 2"], ["1 High St", "x"]]
}

test "a line that doesn't wrap is one word, up to each line break in it" {
  wanted = layout.parse(`{"lines": [{"text": "c/o  {a} x\nAttn: {b}", "wrap": false}, "{c}"]}`)
  expect template_of(wanted).merge(["Acme Ltd\nUnit 4", "", "Mill Lane"], numbering)[0].lines
    == [["c/o Acme Ltd"], ["Unit 4 x"], ["Mill", "Lane"]]
}

test "keeping cells together doesn't change the text" (picks: [List<u8>; 3]) {
  cells = picks.map(each => awkward_text(each))
  lines: List<Text> = [`{a}{b} {c}`, `({c}) {a}`]
  expect merged(lines, cells, each(["a"], ["b", "c"], ["a", "b", "c"])) == merged(lines, cells)
}

test "a kept cell doesn't change how the rest of its line is divided" (picks: [List<u8>; 2]) {
  cells: List<Text> = [awkward_text(picks[0]), awkward_text(picks[1]), "x"]
  lines: List<Text> = [`{a}{b} {c} {a}`]
  expect merged_words(lines, cells, ["c"]) == merged_words(lines, cells)
}
