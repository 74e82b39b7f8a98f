// Closes up a line that's been filled in, so that its empty fields leave no trace on the label.
import ./characters { is_blank }
import ./dividing { Span, divide }
import ./typeset { Words }

// Returns the lines that are printed for it, divided into words. Closing up leaves out three
// things: the whole line if its fields are all empty, its stray joins, and any printed line with no
// words.
pub fn printed_lines(take spans: List<Span>, wraps: Bool) -> List<Words> {
  claim every line in result { not line.is_empty() }

  // The lines are just as they were divided, in order, less those that have no words.
  claim if has_only_empty_fields(old spans) {
    result.is_empty()
  } else {
    result == without_empty(divide(without_stray_joins(old spans), wraps))
  }

  if has_only_empty_fields(spans) { return [] }
  var lines = divide(without_stray_joins(spans), wraps)
  lines.retain(words => not words.is_empty())
  lines
}

spec fn without_empty(lines: [Words]) -> [Words] { lines.filter(words => not words.is_empty()) }

fn is_filled_field(span: Span) -> Bool { span.is_field and not is_blank(span.text) }

// Such a line goes with its fixed words, so that "Attn:" isn't left on its own.
fn has_only_empty_fields(spans: [Span]) -> Bool {
  spans.any(span => span.is_field) and not spans.any(is_filled_field)
}

// A join is fixed text between two fields that's just a comma and one or more ordinary spaces.
fn is_join(spans: [Span], at: Size) -> Bool {
  0 < at < spans.size - 1
    and spans[at - 1].is_field
    and not spans[at].is_field
    and spans[at + 1].is_field
    and spans[at].text.strip_prefix(", ") is some(rest)
    and rest.bytes.all(byte => byte == ' ')
}

// A join stays only if a field since the previous join has text, and so does some later field.
fn without_stray_joins(take spans: List<Span>) -> List<Span> {
  last_filled = spans.find_last_where(is_filled_field) else return spans
  var follows_text = false
  for at in 0..spans.size {
    if is_join(spans, at) {
      if not follows_text or at > last_filled { spans[at].text.clear() }
      follows_text = false
    } else if is_filled_field(spans[at]) {
      follows_text = true
    }
  }

  spans
}
