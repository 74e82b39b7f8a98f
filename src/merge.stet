// Works out what each record of the list comes to: its labels, or its problem.
import unicode
import ./fit { Frame, Points, Sizes }
import ./layout { Layout }
import ./plan { Copies }
import ./records { Record, Table }
import ./shape { Shape }
import ./stack { Scale }
import ./template { Place, Source, Template }
import ./typeset { Block, Passage }

// How many labels each record gets: what its cell in `column` says, or `usual` if that's empty.
pub data Quantity { usual: Copies = 1, column: Text? = none }

pub type Problem = cell_count(found: Size, wanted: Size) | bad_copies(Text) | unset(typeset.Problem)

Problem is Shown {
  fn text(self) -> Text {
    match self {
      :cell_count(found, wanted) => "it has {found.with_noun("cell")}, but the header has {wanted}"
      :bad_copies(cell) =>
        "\"{cell}\" isn't a number of labels from 0 to {plan.max_copies.with_commas()}"
      :unset(problem) => problem.text()
    }
  }
}

type Blocks = List<Block> where it.size <= plan.max_copies

// Labels that are all alike share one block, and numbered ones have one each.
pub type Outcome = labels(Block, Copies) | numbered(Blocks) | not_wanted | rejected(Problem)

// How many labels the record gets.
pub spec fn Outcome.count(self) -> Int {
  if self is :labels(_, copies) {
    copies
  } else if self is :numbered(blocks) {
    blocks.size
  } else {
    0
  }
}

// What's on the record's label with that number, if it has one.
pub spec fn Outcome.label(self, number: Int) -> Block? {
  if not (1 <= number <= @count()) { return none }
  if self is :labels(block, _) {
    block
  } else if self is :numbered(blocks) {
    blocks[number - 1]
  } else {
    none
  }
}

pub fn Outcome.copies(self) -> Copies {
  match self {
    :labels(_, copies) => copies
    :numbered(blocks) => blocks.size
    :not_wanted | :rejected(_) => 0
  }
}

// All that's the same for every record.
type Form {
  columns: Size,
  template: Template,
  frame: Frame,
  sizes: Sizes,
  usual_copies: Copies,
  copies_column: Size?,
}

spec fn fits_at(text: [Passage], wanted: Layout, frame: Frame, size: Points) -> Bool {
  typeset.can_fit(text, frame, Scale { label: size, smallest: wanted.smallest_size })
}

// The block has the text whole and inside the frame, at the largest size that the layout allows
// and that fits.
spec fn is_best_label(block: Block, text: [Passage], wanted: Layout, frame: Frame) -> Bool {
  block.is_setting_of(text, frame, wanted.smallest_size)
    and wanted.allows(block.size)
    and every size: Points {
      if wanted.allows(size) and size > block.size { not fits_at(text, wanted, frame, size) }
    }
}

spec fn fits_at_no_size(text: [Passage], wanted: Layout, frame: Frame) -> Bool {
  every size: Points {
    if wanted.allows(size) { not fits_at(text, wanted, frame, size) }
  }
}

// It's none if the record's cell in that column isn't a number of labels.
spec fn copies_asked(record: Record, column: Size?, usual: Copies) -> Int? {
  at = column else return usual
  cell = unicode.trim(try record.cells.get(at))
  if cell.is_empty() { return usual }
  if cell.parse_digits(10) is some(count) and count <= 1_000_000 { count } else { none }
}

// A record gets the labels that it asks for, unless it's rejected.
spec fn Outcome.has_count(self, asked: Int?) -> Bool {
  match self {
    :labels(_, _) | :numbered(_) => asked == @count() and @count() > 0
    :not_wanted => asked == 0
    :rejected(:bad_copies(_)) => asked is none
    :rejected(:unset(_)) => asked is some(count) and count > 0
    :rejected(:cell_count(_, _)) => true
  }
}

// Returns an outcome for each record, in the list's order.
pub fn merge(list: Table, wanted: Layout, label: Shape, quantity: Quantity) -> List<Outcome> {
  claim if succeeds { result.size == list.records.size }
  claim if succeeds {
    quantity.column_in(list) returns column and every at, record in list.records {
      result[at].has_count(copies_asked(record, column, quantity.usual))
        and (result[at] is :rejected(:cell_count(_, _))) == (record.cells.size != list.columns.size)
    }
  }

  // Each label is made from its own record and its own number, and a record's text is rejected only
  // for a reason that's true of one of its labels.
  claim if succeeds {
    template_for(list, wanted) returns pattern
      and wanted.frame(label) returns frame
      and quantity.column_in(list) returns column
      and every at, record in list.records {
        match result[at] {
          :rejected(:unset(problem)) => copies_asked(record, column, quantity.usual) is some(copies)
            and any number in 1..=copies {
              text = pattern.merge(record.cells, Place { number, copies })
              problem.is_true_of(text, fits_at_no_size(text, wanted, frame))
            }
          else => every number in 1..=result[at].count() {
            text = pattern.merge(record.cells, Place { number, copies: result[at].count() })
            result[at].label(number) is some(block) and is_best_label(block, text, wanted, frame)
          }
        }
      }
  }

  form = Form {
    columns: list.columns.size,
    template: template_for(list, wanted),
    frame: wanted.frame(label),
    sizes: wanted.sizes(),
    usual_copies: quantity.usual,
    copies_column: quantity.column_in(list),
  }

  list.records.map(record => form.outcome(record))
}

// The names of the columns that `merge` will look for.
pub fn needed_columns(wanted: Layout, quantity: Quantity) -> List<Text> {
  var names = template.column_names(wanted)
  if quantity.column is some(name) { names.push(name) }
  names
}

fn template_for(list: Table, wanted: Layout) -> Template {
  template.parse(wanted, name => source_in(list, name))
}

// A column comes before a number of the same name.
fn source_in(list: Table, name: Str) -> Source {
  match unicode.name_key(name) {
    "#copy" if not list.has_column(name) => :number
    "#copies" if not list.has_column(name) => :copies
    else => :column(list.column(name))
  }
}

fn Quantity.column_in(self, list: Table) -> Size? { @column.map(name => list.column(name)) }

fn Form.outcome(self, record: Record) -> Outcome {
  // A stray or missing separator puts the cells under the wrong columns.
  if record.cells.size != @columns { return :rejected(:cell_count(record.cells.size, @columns)) }

  cell = if @copies_column is some(column) { unicode.trim(record.cells[column]) } else { "" }
  copies = parse_copies(cell, @usual_copies) else return :rejected(:bad_copies(cell))
  if copies == 0 { return :not_wanted }

  @labels(record.cells, copies) catch problem { :rejected(:unset(problem)) }
}

// It fails if any one of the labels can't be set, so a record never gets just some of them.
fn Form.labels(self, cells: [Text], copies: Copies) -> Outcome {
  if not @template.shows_number() {
    return :labels(@block(cells, Place { number: 1, copies }), copies)
  }

  var blocks = List<Block>()
  for done in 0..copies {
    blocks.push(@block(cells, Place { number: done + 1, copies }))
  }

  :numbered(blocks)
}

fn Form.block(self, cells: [Text], place: Place) -> Block {
  typeset.set(@template.merge(cells, place), @frame, @sizes)
}

fn parse_copies(cell: Str, usual: Copies) -> Copies? {
  if cell.is_empty() { usual } else { Copies.of(try cell.parse_digits(10)) }
}
