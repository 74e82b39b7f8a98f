// Reads the positions that are gone from a sheet, as in "1-5,9". People count them from 1.

// Both ends are included.
data Range { first: Int, last: Int }

pub type Error = not_a_position(Text) | backwards(Text) | off_the_sheet(Text, per_sheet: Int)

Error is Shown {
  fn text(self) -> Text {
    match self {
      :not_a_position(item) => "\"{item}\" isn't a position such as 4, or a range such as 1-5"
      :backwards(item) => "the range {item} runs backwards"
      :off_the_sheet(item, per_sheet) => "{item} isn't on the sheet, which has 1 to {per_sheet}"
    }
  }
}

// Whether an item such as "4" or "1-5" takes in the position that has this number.
spec fn covers(item: [u8], number: Int) -> Bool {
  (before, after) = item.cut('-')
  before.trim().parse_digits(10) is some(first)
    and if after is some(end) {
      end.trim().parse_digits(10) is some(last) and first <= number <= last
    } else {
      number == first
    }
}

spec fn names(text: Str, number: Int) -> Bool {
  text.trim() != "none" and any item in text.parts(',') { covers(item.trim(), number) }
}

fn parse_range(item: Str, per_sheet: Size) -> Range {
  claim if succeeds { 1 <= result.first <= result.last <= per_sheet }
  claim if succeeds {
    every number in 1..=per_sheet {
      covers(item, number) == (result.first <= number <= result.last)
    }
  }

  (before, after) = item.cut('-')
  first = before.trim().parse_digits(10) else fail Error.not_a_position(item)
  last = (after else before).trim().parse_digits(10) else fail Error.not_a_position(item)
  if first > last { fail Error.backwards(item) }
  if first < 1 or last > per_sheet { fail Error.off_the_sheet(item, per_sheet) }
  Range { first, last }
}

// Says for each position of one sheet whether it's gone. "none" is a whole sheet.
pub fn parse(text: Str, per_sheet: Size) -> List<Bool> {
  claim if succeeds { result.size == per_sheet }
  claim if succeeds {
    every at, is_gone in result { is_gone == names(text, at + 1) }
  }

  var gone = List.filled(per_sheet, false)
  if text.trim() == "none" { return gone }
  items = text.split(',').list()
  for done, item in items {
    invariant gone.size == per_sheet and every at, is_gone in gone {
      is_gone == any earlier in 0..done { covers(items[earlier].trim(), at + 1) }
    }

    range = parse_range(item.trim(), per_sheet)
    for at in range.first - 1..range.last { gone[at] = true }
  }

  gone
}

// Each sheet has its own text, and its positions follow those of the sheet before it.
pub spec fn is_stack(gone: [Bool], sheets: [Text], per_sheet: Size) -> Bool {
  gone.size == sheets.size * per_sheet and every at, is_gone in gone {
    per_sheet > 0
      and at / per_sheet < sheets.size
      and is_gone == names(sheets[at / per_sheet], at % per_sheet + 1)
  }
}

pub fn parse_stack(sheets: [Text], per_sheet: Size) -> List<Bool> {
  claim if succeeds { is_stack(result, sheets, per_sheet) }

  var gone = List<Bool>()
  for text in sheets { gone.append(parse(text, per_sheet)) }

  gone
}

// Writes the positions for which `marked` is true, in the form that `parse` reads.
pub fn format(marked: [Bool]) -> Text {
  var ranges = List<Range>()
  for at, is_marked in marked {
    if not is_marked { continue }
    if at > 0 and marked[at - 1] {
      ranges[ranges.size - 1].last = at + 1
    } else {
      ranges.push(Range { first: at + 1, last: at + 1 })
    }
  }

  if ranges.is_empty() { return "none" }
  ranges
    .map(range => if range.first == range.last {
      "{range.first}"
    } else {
      "{range.first}-{range.last}"
    })
    .join(",")
}
