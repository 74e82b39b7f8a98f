// Works out what each record of the list comes to: its labels, or its problem.
import unicode
import ./fields
import ./fit { Frame, Points, Sizes }
import ./layout { Layout }
import ./plan { Copies }
import ./records { Record, Table }
import ./shape { Shape }
import ./stack { Scale }
import ./template { Place, Source, Template }
import ./typeset { Block, Passage }

// The limit on a whole run catches a column of ZIP codes that's taken for the counts.
const max_labels = 1_000_000

// How many labels each record gets: what its cell in `column` says, or `usual` if that's empty.
pub data Quantity { usual: Copies = 1, column: Text? = none }

pub type Problem = cell_count(found: Size, wanted: Size) | bad_copies(Text) | unset(typeset.Problem)

Problem is Shown {
  fn text(self) -> Text {
    match self {
      :cell_count(found, wanted) => "it has {found.with_noun("cell")}, but the header has {wanted}"
      :bad_copies(cell) =>
        "\"{cell}\" isn't a number of labels from 0 to {plan.max_copies.with_commas()}"
      :unset(problem) => problem.text()
    }
  }
}

pub data TooManyLabels { total: Int }

TooManyLabels is Shown {
  fn text(self) -> Text {
    "the run asks for {@total.with_commas()} labels, and the limit is {max_labels.with_commas()}. "
      + "Check --copies and --copies-column"
  }
}

type Blocks = List<Block> where it.size <= plan.max_copies

// Labels that are all alike share one block, and numbered ones have one each.
pub type Outcome = labels(Block, Copies) | numbered(Blocks) | not_wanted | rejected(Problem)

// How many labels the record gets.
pub spec fn Outcome.count(self) -> Int {
  if self is :labels(_, copies) {
    copies
  } else if self is :numbered(blocks) {
    blocks.size
  } else {
    0
  }
}

// What's on the record's label with that number, if it has one.
pub spec fn Outcome.label(self, number: Int) -> Block? {
  if not (1 <= number <= @count()) { return none }
  if self is :labels(block, _) {
    block
  } else if self is :numbered(blocks) {
    blocks[number - 1]
  } else {
    none
  }
}

pub fn Outcome.copies(self) -> Copies {
  match self {
    :labels(_, copies) => copies
    :numbered(blocks) => blocks.size
    :not_wanted | :rejected(_) => 0
  }
}

// All that's the same for every record.
type Form {
  columns: Size,
  template: Template,
  frame: Frame,
  sizes: Sizes,
  usual_copies: Copies,
  copies_column: Size?,
}

spec fn fits_at(text: [Passage], wanted: Layout, frame: Frame, size: Points) -> Bool {
  typeset.can_fit(text, frame, Scale { label: size, smallest: wanted.smallest_size })
}

// The block has the text whole and inside the frame, at the largest size that the layout allows
// and that fits.
spec fn is_best_label(block: Block, text: [Passage], wanted: Layout, frame: Frame) -> Bool {
  block.is_setting_of(text, frame, wanted.smallest_size)
    and wanted.allows(block.size)
    and every size: Points {
      if wanted.allows(size) and size > block.size { not fits_at(text, wanted, frame, size) }
    }
}

spec fn fits_at_no_size(text: [Passage], wanted: Layout, frame: Frame) -> Bool {
  every size: Points {
    if wanted.allows(size) { not fits_at(text, wanted, frame, size) }
  }
}

// It's none if the record's cell in that column isn't a number of labels.
spec fn copies_asked(record: Record, column: Size?, usual: Copies) -> Int? {
  at = column else return usual
  cell = unicode.trim(try record.cells.get(at))
  if cell.is_empty() { return usual }
  if cell.parse_digits(10) is some(count) and count <= 1_000_000 { count } else { none }
}

// Every record counts, unless it has a bad count or the wrong number of cells.
spec fn total_asked(list: Table, column: Size?, usual: Copies) -> Int {
  list.records.sum(record => if record.cells.size == list.columns.size {
    copies_asked(record, column, usual) else 0
  } else {
    0
  })
}

pub spec fn Quantity.is_within_limit(self, list: Table) -> Bool {
  @column_in(list) returns column and total_asked(list, column, @usual) <= 1_000_000
}

// A record gets the labels that it asks for, unless it's rejected.
spec fn Outcome.has_count(self, asked: Int?) -> Bool {
  match self {
    :labels(_, _) | :numbered(_) => asked == @count() and @count() > 0
    :not_wanted => asked == 0
    :rejected(:bad_copies(_)) => asked is none
    :rejected(:unset(_)) => asked is some(count) and count > 0
    :rejected(:cell_count(_, _)) => true
  }
}

// Returns an outcome for each record, in the list's order.
pub fn merge(list: Table, wanted: Layout, label: Shape, quantity: Quantity) -> List<Outcome> {
  claim if succeeds { result.size == list.records.size }
  claim if succeeds {
    quantity.column_in(list) returns column and every at, record in list.records {
      result[at].has_count(copies_asked(record, column, quantity.usual))
        and (result[at] is :rejected(:cell_count(_, _))) == (record.cells.size != list.columns.size)
    }
  }

  // The run is refused for its size only if it's over the limit, and then with its true total.
  claim if succeeds {
    quantity.is_within_limit(list) and result.sum(outcome => outcome.count()) <= 1_000_000
  }

  claim if fails TooManyLabels(refused) {
    quantity.column_in(list) returns column
      and refused.total == total_asked(list, column, quantity.usual)
      and refused.total > 1_000_000
  }

  // Each label is made from its own record and its own number, and a record's text is rejected only
  // for a reason that's true of one of its labels.
  claim if succeeds {
    template_for(list, wanted) returns pattern
      and wanted.frame(label) returns frame
      and quantity.column_in(list) returns column
      and every at, record in list.records {
        match result[at] {
          :rejected(:unset(problem)) => copies_asked(record, column, quantity.usual) is some(copies)
            and any number in 1..=copies {
              text = pattern.merge(record.cells, Place { number, copies })
              problem.is_true_of(text, fits_at_no_size(text, wanted, frame))
            }
          else => every number in 1..=result[at].count() {
            place = Place { number, copies: result[at].count() }
            if pattern.merge(record.cells, place) returns text {
              result[at].label(number) is some(block) and is_best_label(block, text, wanted, frame)
            }
          }
        }
      }
  }

  form = Form {
    columns: list.columns.size,
    template: template_for(list, wanted),
    frame: wanted.frame(label),
    sizes: wanted.sizes(),
    usual_copies: quantity.usual,
    copies_column: quantity.column_in(list),
  }

  // This comes first, since fitting that many labels could take hours.
  total = list.records.sum(record => form.labels_asked(record))
  if total > max_labels { fail TooManyLabels { total } }

  proof sizes_are_allowed(form, wanted)
  outcomes = list.records.map(record => form.outcome(record))
  proof gets_no_more_than_asked(outcomes, list.records, form)
  outcomes
}

proof fn gets_no_more_than_asked(outcomes: [Outcome], rows: [Record], form: Form) {
  require outcomes.size == rows.size
  require every at, record in rows { outcomes[at].count() <= form.labels_asked(record) }
  decreases rows.size
  claim outcomes.sum(outcome => outcome.count()) <= rows.sum(record => form.labels_asked(record))

  if rows.size > 0 {
    gets_no_more_than_asked(outcomes[..rows.size - 1], rows[..rows.size - 1], form)
  }
}

// The names of the columns that `merge` will look for, even those that it can do without.
pub fn needed_columns(wanted: Layout, quantity: Quantity) -> List<Text> {
  var names = fields.names_in(fields.parse(wanted))
  if quantity.column is some(name) { names.push(name) }
  names
}

fn template_for(list: Table, wanted: Layout) -> Template {
  template.parse(wanted, name => source_in(list, name))
}

// A column comes before a number of the same name.
fn source_in(list: Table, name: Str) -> Source {
  match unicode.name_key(name) {
    "#copy" if not list.has_column(name) => :number
    "#copies" if not list.has_column(name) => :copies
    else => :column(list.column(name))
  }
}

fn Quantity.column_in(self, list: Table) -> Size? { @column.map(name => list.column(name)) }

// How many labels the record asks for. It fails with the record's problem if that can't be told.
fn Form.copies_for(self, record: Record) -> Copies {
  // A stray or missing separator puts the cells under the wrong columns.
  if record.cells.size != @columns { fail Problem.cell_count(record.cells.size, @columns) }

  column = @copies_column else return @usual_copies
  cell = unicode.trim(record.cells[column])
  if cell.is_empty() { return @usual_copies }
  count = cell.parse_digits(10) else fail Problem.bad_copies(cell)
  Copies.of(count) else fail Problem.bad_copies(cell)
}

// What the record adds to the run's total, even if its text can't be printed.
fn Form.labels_asked(self, record: Record) -> Copies {
  @copies_for(record) catch _ { 0 }
}

fn Form.outcome(self, record: Record) -> Outcome {
  claim result.has_count(copies_asked(record, @copies_column, @usual_copies))
  claim (result is :rejected(:cell_count(_, _))) == (record.cells.size != @columns)
  claim @has_best_labels(result, record.cells)
  claim if result is :rejected(:unset(problem)) {
    copies_asked(record, @copies_column, @usual_copies) is some(copies)
      and any number in 1..=copies {
        @is_reason(problem, @template.merge(record.cells, Place { number, copies }))
      }
  }

  copies = @copies_for(record) catch problem { return :rejected(problem) }
  if copies == 0 { return :not_wanted }

  @labels(record.cells, copies) catch problem { :rejected(:unset(problem)) }
}

// The block has the text whole, at the largest of the form's sizes that fits.
spec fn Form.is_best(self, block: Block, text: [Passage]) -> Bool {
  opaque
  least = @sizes.last() else return false
  block.is_setting_of(text, @frame, least) and @sizes.has(block.size) and every size in @sizes {
    size <= block.size or not typeset.can_fit(text, @frame, Scale { label: size, smallest: least })
  }
}

// Whether that's a true reason to turn the text down.
spec fn Form.is_reason(self, problem: typeset.Problem, text: [Passage]) -> Bool {
  opaque
  least = @sizes.last() else return false
  problem.is_true_of(text, every size in @sizes {
    not typeset.can_fit(text, @frame, Scale { label: size, smallest: least })
  })
}

spec fn Form.has_best_labels(self, outcome: Outcome, cells: [Text]) -> Bool {
  every number in 1..=outcome.count() {
    if @template.merge(cells, Place { number, copies: outcome.count() }) returns text {
      outcome.label(number) is some(block) and @is_best(block, text)
    }
  }
}

// What holds of the form's sizes holds of those that the layout allows.
proof fn sizes_are_allowed(form: Form, wanted: Layout) {
  require form.sizes.last() == wanted.smallest_size
  require every size: Points { form.sizes.has(size) == wanted.allows(size) }
  claim every text: List<Passage> {
    every block: Block {
      if form.is_best(block, text) { is_best_label(block, text, wanted, form.frame) }
    }
  }

  claim every text: List<Passage> {
    every problem: typeset.Problem {
      if form.is_reason(problem, text) {
        problem.is_true_of(text, fits_at_no_size(text, wanted, form.frame))
      }
    }
  }
}

// It fails if any one of the labels can't be set, so a record never gets just some of them.
fn Form.labels(self, cells: [Text], copies: Copies) -> Outcome {
  require copies > 0
  claim if succeeds {
    result is :labels(_, _) | :numbered(_) and result.count() == copies
  }

  claim if succeeds { @has_best_labels(result, cells) }
  claim if fails problem {
    any number in 1..=copies {
      @is_reason(problem, @template.merge(cells, Place { number, copies }))
    }
  }

  if not @template.shows_number() {
    first = Place { number: 1, copies }
    block = @block(cells, first)

    // The first label's block is the best for the others too, since they have the same text.
    prove every number in 1..=copies {
      if @template.merge(cells, Place { number, copies }) returns text { @is_best(block, text) }
    } by {
      template.labels_are_alike(@template, cells, first, Place { number, copies })
    }

    return :labels(block, copies)
  }

  var blocks = List<Block>()
  for done in 0..copies {
    invariant blocks.size == done and every number in 1..=done {
      @is_best(blocks[number - 1], @template.merge(cells, Place { number, copies }))
    }

    blocks.push(@block(cells, Place { number: done + 1, copies }))
  }

  :numbered(blocks)
}

fn Form.block(self, cells: [Text], place: Place) -> Block {
  claim if succeeds { @is_best(result, @template.merge(cells, place)) }
  claim if fails problem { @is_reason(problem, @template.merge(cells, place)) }

  typeset.set(@template.merge(cells, place), @frame, @sizes)
}
