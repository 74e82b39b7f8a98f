import ./typeset { Line }

test "a path starts at the line's place, and moves on from letter to letter" {
  expect path_data(Line { text: "L L", left: -500, baseline: 330 })
    == "m-380 -330l0 660l370 0m440 -660l0 660l370 0"
}

test "a page has the paper's true size, and its text can't become markup" {
  paper = sheet.parse(letter_sheet)
  block = Block { size: 72, lines: [Line { text: "<A&B>", left: 0, baseline: 0 }] }
  drawn = page(paper, correction.unchanged, [lettering(block, Point { x: 1500, y: 20_000 })])
  expect drawn.contains("width='215.9mm' height='279.4mm' viewBox='0 0 215.9 279.4'")
  expect drawn.contains("translate(1.5 20) scale(0.025400000)")
  expect drawn.contains("<title>&lt;A&amp;B&gt;</title>")
}

const letter_sheet: Str = embed "../examples/letter-30.json"
