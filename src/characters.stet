// What each character counts as on a label, and how text is tidied.
import unicode

const no_break_space = '\u{a0}'

// Word processors and databases write a line break in a cell in all of these ways.
pub fn is_line_break(character: Char) -> Bool {
  character is '\n'..='\r' | '\u{85}' | '\u{2028}' | '\u{2029}'
}

fn is_no_break_space(character: Char) -> Bool { character is '\u{a0}' | '\u{2007}' | '\u{202f}' }

pub fn is_breaking_space(character: Char) -> Bool {
  character.is_space() and not is_no_break_space(character)
}

// Whether it's neither a space nor an invisible character, such as a soft hyphen.
fn is_visible(character: Char) -> Bool {
  not character.is_space() and not unicode.is_default_ignorable(character)
}

pub fn is_blank(text: Str) -> Bool {
  for character in text.chars {
    if is_visible(character) { return false }
  }

  true
}

// Leaves one space between words, drops invisible characters, and joins each accent to its letter.
// None of that changes how the text reads.
pub fn tidy(line: Str) -> Text {
  var plain = ""
  plain.reserve(line.size)
  for character in line.chars {
    if is_visible(character) {
      plain.push_char(character)
    } else if is_no_break_space(character) {
      plain.push_char(no_break_space)
    } else if character.is_space() {
      plain.push(' ')
    }
  }

  words = plain.words().map(word => unicode.trim(word)).filter(word => not word.is_empty())
  unicode.nfc(words.join(" "))
}
