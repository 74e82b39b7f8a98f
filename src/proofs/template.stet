// Why one block can stand for all of a record's labels, if none shows its number.
part of template

pub proof fn labels_are_alike(pattern: Template, cells: [Text], one: Numbering, other: Numbering) {
  require not pattern.shows_number() and one.copies == other.copies
  claim if pattern.merge(cells, one) returns text and pattern.merge(cells, other) returns same {
    text == same
  }
}
