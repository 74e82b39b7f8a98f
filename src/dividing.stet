// Divides a line that's been filled in at its line breaks, and then into words.
import unicode
import ./characters { is_breaking_space, is_line_break, tidy }
import ./typeset { Words }

// A stretch of the line: some of the layout's fixed text, or what one field shows.
pub data Span { text: Text, is_field: Bool = false, is_kept: Bool = false }

// There are two ways to divide. An ordinary line is tidied whole and then split at its spaces,
// which is simple enough to prove. But tidying a whole line loses track of which spaces came from a
// kept cell, so a line with spaces that mustn't break goes through a Draft. That way is only
// tested, and the tests hold the two ways to the same text.
pub fn divide(spans: [Span], wraps: Bool) -> List<Words> {
  // A line that wraps and has no kept field is divided at every ordinary space and nowhere else.
  claim if wraps and (every span in spans { not span.is_kept }) {
    texts = tidy_lines(spans)
    result.size == texts.size
      and every at, text in texts { typeset.is_divided_at_spaces(text, result[at]) }
  }

  if wraps and not spans.any(span => span.is_kept) {
    return tidy_lines(spans).map(line => typeset.words_of(line))
  }

  var draft = Draft {}
  for span in spans { draft.add(span.text, may_break: wraps and not span.is_kept) }
  draft.end_line()
  take draft.lines
}

// The text between one line break and the next, with its spaces tidied.
fn tidy_lines(spans: [Span]) -> List<Text> {
  var whole = ""
  for span in spans { whole.add(span.text) }
  unicode.split_where(whole, is_line_break).map(line => tidy(line))
}

// Gathers text into lines of words. A word runs on to the next space where its line may be broken.
type Draft { lines: List<Words> = [], line: Words = [], word: Text = "" }

fn Draft.add(edit self, text: Str, may_break: Bool) {
  for character in text.chars {
    if is_line_break(character) {
      @end_line()
    } else if may_break and is_breaking_space(character) {
      @end_word()
    } else {
      @word.push_char(character)
    }
  }
}

fn Draft.end_word(edit self) {
  word = tidy(@word)
  if not word.is_empty() { @line.push(word) }
  @word.clear()
}

fn Draft.end_line(edit self) {
  @end_word()
  @lines.push(replace(edit @line, []))
}
