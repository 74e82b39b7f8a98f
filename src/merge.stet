// Works out what each record of the list comes to: its label and how many of it, or its problem.
import unicode
import ./fit { Frame, Points, Sizes }
import ./layout { Layout }
import ./plan { Copies }
import ./records { Record, Table }
import ./shape { Shape }
import ./stack { Scale }
import ./template { Source, Template }
import ./typeset { Block, Passage }

// How many labels each record gets: what its cell in `column` says, or `usual` if that's empty.
pub data Quantity { usual: Copies = 1, column: Text? = none }

pub type Problem = cell_count(found: Size, wanted: Size) | bad_copies(Text) | unset(typeset.Problem)

Problem is Shown {
  fn text(self) -> Text {
    match self {
      :cell_count(found, wanted) => "it has {found.with_noun("cell")}, but the header has {wanted}"
      :bad_copies(cell) =>
        "\"{cell}\" isn't a number of labels from 0 to {plan.max_copies.with_commas()}"
      :unset(problem) => problem.text()
    }
  }
}

pub type Outcome = labels(Block, Copies) | not_wanted | rejected(Problem)

pub fn Outcome.copies(self) -> Copies {
  match self {
    :labels(_, copies) => copies
    :not_wanted | :rejected(_) => 0
  }
}

// All that's the same for every record.
type Form {
  columns: Size,
  template: Template,
  frame: Frame,
  sizes: Sizes,
  usual_copies: Copies,
  copies_column: Size?,
}

spec fn fits_at(text: [Passage], wanted: Layout, frame: Frame, size: Points) -> Bool {
  typeset.can_fit(text, frame, Scale { label: size, smallest: wanted.smallest_size })
}

// The block has the text whole and inside the frame, at the largest size that the layout allows
// and that fits.
spec fn is_best_label(block: Block, text: [Passage], wanted: Layout, frame: Frame) -> Bool {
  block.is_setting_of(text, frame, wanted.smallest_size)
    and wanted.allows(block.size)
    and every size: Points {
      if wanted.allows(size) and size > block.size { not fits_at(text, wanted, frame, size) }
    }
}

spec fn fits_at_no_size(text: [Passage], wanted: Layout, frame: Frame) -> Bool {
  every size: Points {
    if wanted.allows(size) { not fits_at(text, wanted, frame, size) }
  }
}

// It's none if the record's cell in that column isn't a number of labels.
spec fn copies_asked(record: Record, column: Size?, usual: Copies) -> Int? {
  at = column else return usual
  cell = unicode.trim(try record.cells.get(at))
  if cell.is_empty() { return usual }
  if cell.parse_digits(10) is some(count) and count <= 1_000_000 { count } else { none }
}

// A record gets the labels that it asks for, unless it's rejected.
spec fn Outcome.has_count(self, asked: Int?) -> Bool {
  match self {
    :labels(_, copies) => asked == copies and copies > 0
    :not_wanted => asked == 0
    :rejected(:bad_copies(_)) => asked is none
    :rejected(:unset(_)) => asked is some(count) and count > 0
    :rejected(:cell_count(_, _)) => true
  }
}

// Returns an outcome for each record, in the list's order.
pub fn merge(list: Table, wanted: Layout, label: Shape, quantity: Quantity) -> List<Outcome> {
  claim if succeeds { result.size == list.records.size }
  claim if succeeds {
    quantity.column_in(list) returns column and every at, record in list.records {
      result[at].has_count(copies_asked(record, column, quantity.usual))
        and (result[at] is :rejected(:cell_count(_, _))) == (record.cells.size != list.columns.size)
    }
  }

  // Each label is made from its own record, and a record's text is rejected only for a true reason.
  claim if succeeds {
    template_for(list, wanted) returns pattern
      and wanted.frame(label) returns frame
      and quantity.column_in(list) returns column
      and every at, record in list.records {
        match result[at] {
          :labels(block, copies) =>
            is_best_label(block, pattern.merge(record.cells, copies), wanted, frame)
          :rejected(:unset(problem)) => copies_asked(record, column, quantity.usual) is some(copies)
            and {
              text = pattern.merge(record.cells, copies)
              problem.is_true_of(text, fits_at_no_size(text, wanted, frame))
            }
          else => true
        }
      }
  }

  form = Form {
    columns: list.columns.size,
    template: template_for(list, wanted),
    frame: wanted.frame(label),
    sizes: wanted.sizes(),
    usual_copies: quantity.usual,
    copies_column: quantity.column_in(list),
  }

  list.records.map(record => form.outcome(record))
}

// The names of the columns that `merge` will look for.
pub fn needed_columns(wanted: Layout, quantity: Quantity) -> List<Text> {
  var names = template.column_names(wanted)
  if quantity.column is some(name) { names.push(name) }
  names
}

fn template_for(list: Table, wanted: Layout) -> Template {
  template.parse(wanted, name => source_in(list, name))
}

// A column comes before a number of the same name.
fn source_in(list: Table, name: Str) -> Source {
  match unicode.name_key(name) {
    "#copies" if not list.has_column(name) => :copies
    else => :column(list.column(name))
  }
}

fn Quantity.column_in(self, list: Table) -> Size? { @column.map(name => list.column(name)) }

fn Form.outcome(self, record: Record) -> Outcome {
  // A stray or missing separator puts the cells under the wrong columns.
  if record.cells.size != @columns { return :rejected(:cell_count(record.cells.size, @columns)) }

  cell = if @copies_column is some(column) { unicode.trim(record.cells[column]) } else { "" }
  copies = parse_copies(cell, @usual_copies) else return :rejected(:bad_copies(cell))
  if copies == 0 { return :not_wanted }

  block = typeset.set(@template.merge(record.cells, copies), @frame, @sizes) catch problem {
    return :rejected(:unset(problem))
  }

  :labels(block, copies)
}

fn parse_copies(cell: Str, usual: Copies) -> Copies? {
  if cell.is_empty() { usual } else { Copies.of(try cell.parse_digits(10)) }
}
