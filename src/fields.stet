// Reads the layout's lines, such as "{Town} {Postcode}", into fixed text and fields. That needs no
// list, so the fields' names can help to read the list.
import unicode
import ./layout { Layout }

// A field says whether `keep_together` names it.
pub type Token = fixed(Text) | field(name: Text, is_kept: Bool)

pub data StrayBrace { line: Text }

StrayBrace is Shown {
  fn text(self) -> Text {
    "\"{@line}\" has a brace that isn't around a column's name. To print one, write it twice"
  }
}

pub data NothingToKeep { name: Text }

NothingToKeep is Shown {
  fn text(self) -> Text {
    "keep_together has \"{@name}\", which isn't a field of the layout"
  }
}

// Returns the tokens of each of the layout's lines.
pub fn parse(wanted: Layout) -> List<List<Token>> {
  kept = wanted.keep_together.map(name => unicode.name_key(name))
  var lines = List<List<Token>>(), keys = Set<Text>()
  for entry in wanted.lines { lines.push(parse_line(entry.line().text, kept, edit keys)) }
  if kept.find_where(key => not keys.has(key)) is some(at) {
    fail NothingToKeep { name: wanted.keep_together[at] }
  }

  lines
}

// The name in every field, as it was written.
pub fn names_in(lines: [List<Token>]) -> List<Text> {
  var names = List<Text>()
  for tokens in lines {
    for token in tokens {
      if token is :field(name, _) { names.push(name) }
    }
  }

  names
}

// Adds the key of each field's name to `keys`.
fn parse_line(line: Str, kept: [Text], edit keys: Set<Text>) -> List<Token> {
  var tokens = List<Token>(), rest = line
  while rest.find_in(ascii_set(`{}`)) is some(at) {
    tokens.push(:fixed(rest[..at]))
    rest = rest[at..]
    if rest.starts_with(`{{`) or rest.starts_with(`}}`) {
      tokens.push(:fixed(rest[..1]))
      rest = rest[2..]
    } else {
      inside = rest.strip_prefix(`{`) else fail StrayBrace { line }
      (name, some(after)) = inside.cut('}') else fail StrayBrace { line }
      if name.is_blank() or name.has('{') { fail StrayBrace { line } }
      key = unicode.name_key(name)
      tokens.push(:field(name, is_kept: kept.has(key)))
      keys.add(key)
      rest = after
    }
  }

  tokens.push(:fixed(rest))
  tokens
}
