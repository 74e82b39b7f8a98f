// The terms in which `merge` says what it promises. None of this runs.
part of merge

// The most labels that one record may have, and that a whole run may. They're written out again
// here, so that a slip in the code's own limits would break a claim.
spec fn record_limit() -> Int { 1_000_000 }
pub spec fn run_limit() -> Int { 1_000_000 }

// How many labels the record gets.
pub spec fn Outcome.count(self) -> Int {
  if self is :labels(_, copies) {
    copies
  } else if self is :numbered(blocks) {
    blocks.size
  } else {
    0
  }
}

// What's on the record's label with that number, if it has one.
pub spec fn Outcome.label(self, number: Int) -> Block? {
  if not (1 <= number <= @count()) { return none }
  if self is :labels(block, _) {
    block
  } else if self is :numbered(blocks) {
    blocks[number - 1]
  } else {
    none
  }
}

// It's none if the record's cell in that column isn't a number of labels.
spec fn copies_asked(record: Record, column: Size?, usual: Copies) -> Int? {
  at = column else return usual
  cell = unicode.trim(try record.cells.get(at))
  if cell.is_empty() { return usual }
  if cell.parse_digits(10) is some(count) and count <= record_limit() { count } else { none }
}

// Every record counts, unless it has a bad count or the wrong number of cells.
spec fn total_asked(list: Table, column: Size?, usual: Copies) -> Int {
  list.records.sum(record => if record.cells.size == list.columns.size {
    copies_asked(record, column, usual) else 0
  } else {
    0
  })
}

pub spec fn Quantity.is_within_limit(self, list: Table) -> Bool {
  @column_in(list) returns column and total_asked(list, column, @usual) <= run_limit()
}

// A record gets the labels that it asks for, unless it's rejected.
spec fn Outcome.has_count(self, asked: Int?) -> Bool {
  match self {
    :labels(_, _) | :numbered(_) => asked == @count() and @count() > 0
    :not_wanted => asked == 0
    :rejected(:bad_copies(_)) => asked is none
    :rejected(:unset(_)) => asked is some(count) and count > 0
    :rejected(:cell_count(_, _)) => true
  }
}

spec fn fits_at(text: [Passage], wanted: Layout, frame: Frame, size: Points) -> Bool {
  typeset.can_fit(text, frame, Scale { label: size, smallest: wanted.smallest_size })
}

// The block has the text whole and inside the frame, at the largest size that the layout allows
// and that fits.
spec fn is_best_label(block: Block, text: [Passage], wanted: Layout, frame: Frame) -> Bool {
  block.is_setting_of(text, frame, wanted.smallest_size)
    and wanted.allows(block.size)
    and every size: Points {
      if wanted.allows(size) and size > block.size { not fits_at(text, wanted, frame, size) }
    }
}

spec fn fits_at_no_size(text: [Passage], wanted: Layout, frame: Frame) -> Bool {
  every size: Points {
    if wanted.allows(size) { not fits_at(text, wanted, frame, size) }
  }
}
