// Reads the positions that are gone from a sheet, as in "1-5,9". People count them from 1.

// Both ends are included.
data Range { first: Int, last: Int }

pub type Error = not_a_position(Text) | backwards(Text) | off_the_sheet(Text, per_sheet: Int)

Error is Shown {
  fn text(self) -> Text {
    match self {
      :not_a_position(item) => "\"{item}\" isn't a position such as 4, or a range such as 1-5"
      :backwards(item) => "the range {item} runs backwards"
      :off_the_sheet(item, per_sheet) => "{item} isn't on the sheet, which has 1 to {per_sheet}"
    }
  }
}

fn parse_range(item: Str, per_sheet: Size) -> Range {
  claim if succeeds { 1 <= result.first <= result.last <= per_sheet }

  (before, after) = item.cut('-')
  first = before.trim().parse_digits(10) else fail Error.not_a_position(item)
  last = (after else before).trim().parse_digits(10) else fail Error.not_a_position(item)
  if first > last { fail Error.backwards(item) }
  if first < 1 or last > per_sheet { fail Error.off_the_sheet(item, per_sheet) }
  Range { first, last }
}

// Says for each position of one sheet whether it's gone. "none" is a whole sheet.
pub fn parse(text: Str, per_sheet: Size) -> List<Bool> {
  claim if succeeds { result.size == per_sheet }

  var gone = List.filled(per_sheet, false)
  if text.trim() == "none" { return gone }
  for item in text.split(',') {
    range = parse_range(item.trim(), per_sheet)
    for position in range.first..=range.last { gone[position - 1] = true }
  }

  gone
}

// Writes the positions for which `marked` is true, in the form that `parse` reads.
pub fn format(marked: [Bool]) -> Text {
  var ranges = List<Range>()
  for at, is_marked in marked {
    if not is_marked { continue }
    if at > 0 and marked[at - 1] {
      ranges[ranges.size - 1].last = at + 1
    } else {
      ranges.push(Range { first: at + 1, last: at + 1 })
    }
  }

  if ranges.is_empty() { return "none" }
  ranges
    .map(range => if range.first == range.last {
      "{range.first}"
    } else {
      "{range.first}-{range.last}"
    })
    .join(",")
}
