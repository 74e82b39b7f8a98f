import ./samples { letter_sheet }

fn block_of(size: Points, lines: [Line]) -> Block {
  Block { size, paragraphs: [Paragraph { size, lines }] }
}

test "a path starts at the line's place, and moves on from letter to letter" {
  expect path_data(Line { text: "L L", left: -500, baseline: 330 }, :regular)
    == "m-380 -330l0 660l370 0m440 -660l0 660l370 0"
}

test "a page has the paper's true size, and its text can't become markup" {
  paper = sheet.parse(letter_sheet)
  block = block_of(72, [Line { text: "<A&B>", left: 0, baseline: 0 }])
  drawn = page(paper, correction.unchanged, [lettering(block, Point { x: 1500, y: 20_000 })])
  expect drawn.contains("width='215.9mm' height='279.4mm' viewBox='0 0 215.9 279.4'")
  expect drawn.contains("translate(1.5 20) scale(0.025400000)")
  expect drawn.contains("<title>&lt;A&amp;B&gt;</title>")
}

// Follows a path as a viewer would. Each step is its command and its points, from the label's
// center.
fn read_path(data: Str) -> List<(u8, List<Int>)> {
  var steps = List<(u8, List<Int>)>(), rest = data, x = 0, y = 0
  while not rest.is_empty() {
    end = 1 + (rest[1..].find_in(ascii_set("mlc")) else (rest.size - 1))
    numbers = rest[1..end].words().map(word => word.to_int() else panic("a whole number"))
    points = List.filled_by(numbers.size, at => numbers[at] + if at % 2 == 0 { x } else { y })
    (x, y) = (points[points.size - 2], points[points.size - 1])
    steps.push((rest[0], points))
    rest = rest[end..]
  }

  steps
}

// The strokes that the line's glyphs are made of, in the same form.
fn strokes_of(line: Line, weight: Weight) -> List<(u8, List<Int>)> {
  var steps = List<(u8, List<Int>)>(), left = line.left
  for character in line.text.chars {
    for segment in font.glyph(character, weight).path {
      (command, points): (u8, List<strokes.Point>) = match segment {
        :move(to) => ('m', [to])
        :line(to) => ('l', [to])
        :curve(first, second, to) => ('c', [first, second, to])
      }

      steps.push((command, points.flat_map(point => [left + point.x, line.baseline - point.y])))
    }

    left += font.width("{character}", weight)
  }

  steps
}

fn expect_all_drawn(lines: [Line]) {
  weight = each(Weight.all)
  block = Block { size: 10, paragraphs: [Paragraph { size: 10, weight, lines }] }
  drawn = lettering(block, Point { x: 0, y: 0 }).xml()
  paths = drawn.split_text("<path d='").list()[1..].map(path => read_path(path.cut('\'').0))
  expect paths == lines.map(line => strokes_of(line, weight))
}

const alphabet: List<Char> = drawable_characters()

fn drawable_characters() -> List<Char> {
  var all = List<Char>()
  for code in u32(0)..0x2200 {
    if Char.of(code) is some(character) and font.can_draw(character) { all.push(character) }
  }

  all
}

// The other tests read a line's title, which isn't what's printed.
test "every stroke of every letter is drawn in its place" (rows: List<(List<u16>, i16, i16)>) {
  expect_all_drawn(rows.map(((picks, left, baseline)) => {
    text = picks.map(pick => "{alphabet[Int(pick) % alphabet.size]}").join("")
    Line { text, left, baseline }
  }))
}

test "a very long line and very many lines are drawn to their ends" {
  letters = alphabet.map(letter => "{letter}")
  expect letters.size > 500
  expect_all_drawn([Line { text: letters.join(""), left: -9000, baseline: 330 }])
  expect_all_drawn(letters.map(text => Line { text, left: 0, baseline: 330 }))
}

test "the ink is black, from a round pen as wide as the one that the glyphs leave room for" {
  block = block_of(7.5, [Line { text: "A", left: 0, baseline: 0 }])
  drawing = lettering(block, Point { x: 0, y: 0 })
  drawn = page(sheet.parse(letter_sheet), correction.unchanged, [drawing])
  expect drawn.contains(
    "fill='none' stroke='black' stroke-linecap='round' stroke-linejoin='round'>"
  )
  expect drawn.contains("scale(0.002645833)' stroke-width='{Weight.regular.pen_width}'>")
}

test "a page is known by its opening lines, and other drawings aren't taken for one" {
  // It's written out, since users' folders have pages that begin this way.
  saved = """
    <svg xmlns='http://www.w3.org/2000/svg' width='210mm' height='297mm' viewBox='0 0 210 297'>
    <style>@page \{ size: 210mm 297mm; margin: 0 }</style>
    <g transform='translate(0 0) rotate(0.00000) translate(0 0)' fill='none' stroke='black'>
    </g>
    </svg>
    """
  expect is_own_page(saved)
  expect is_own_page(page(sheet.parse(letter_sheet), correction.unchanged, []))
  expect not is_own_page(each("", saved.replace("'", "\""), "<?xml version='1.0'?>\n" + saved))

  var lines = saved.lines()
  lines[each(0..3)] = "<rect width='1' height='1'/>"
  expect not is_own_page(lines.join("\n"))
}

test "a smaller paragraph is scaled down, and moved to its own middle" {
  lines: List<Line> = [Line { text: "L", left: -500, baseline: 330 }]
  block = Block { size: 18, paragraphs: [Paragraph { size: 9.9, middle: -108_000, lines }] }
  expect lettering(block, Point { x: 0, y: 0 })
    .xml()
    .contains(
      "<path d='m-380 -330l0 660l370 0' transform='translate(0 -600.000) scale(0.550000000)' stroke-width='72'>"
    )
}
