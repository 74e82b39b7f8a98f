// Works out what each record of the list comes to: its label and how many of it, or its problem.
import unicode
import ./fit { Frame, Sizes }
import ./layout { Layout }
import ./plan { Copies }
import ./records { Record, Table }
import ./shape { Shape }
import ./template { Template }
import ./typeset { Block }

// How many labels each record gets: what its cell in `column` says, or `usual` if that's empty.
pub data Quantity { usual: Copies = 1, column: Text? = none }

pub type Problem = cell_count(found: Size, wanted: Size) | bad_copies(Text) | unset(typeset.Problem)

Problem is Shown {
  fn text(self) -> Text {
    match self {
      :cell_count(found, wanted) => "it has {found.with_noun("cell")}, but the header has {wanted}"
      :bad_copies(cell) =>
        "\"{cell}\" isn't a number of labels from 0 to {plan.max_copies.with_commas()}"
      :unset(problem) => problem.text()
    }
  }
}

pub type Outcome = labels(Block, Copies) | not_wanted | rejected(Problem)

pub fn Outcome.copies(self) -> Copies {
  match self {
    :labels(_, copies) => copies
    :not_wanted | :rejected(_) => 0
  }
}

// All that's the same for every record.
type Form {
  columns: Size,
  template: Template,
  frame: Frame,
  sizes: Sizes,
  usual_copies: Copies,
  copies_column: Size?,
}

// Returns an outcome for each record, in the list's order.
pub fn merge(list: Table, wanted: Layout, label: Shape, quantity: Quantity) -> List<Outcome> {
  claim if succeeds { result.size == list.records.size }

  form = Form {
    columns: list.columns.size,
    template: template.parse(wanted.lines, name => list.column(name)),
    frame: wanted.frame(label),
    sizes: wanted.sizes(),
    usual_copies: quantity.usual,
    copies_column: quantity.column.map(name => list.column(name)),
  }

  list.records.map(record => form.outcome(record))
}

fn Form.outcome(self, record: Record) -> Outcome {
  // A stray or missing separator puts the cells under the wrong columns.
  if record.cells.size != @columns { return :rejected(:cell_count(record.cells.size, @columns)) }

  cell = if @copies_column is some(column) { unicode.trim(record.cells[column]) } else { "" }
  copies = parse_copies(cell, @usual_copies) else return :rejected(:bad_copies(cell))
  if copies == 0 { return :not_wanted }

  block = typeset.set(@template.merge(record.cells), @frame, @sizes) catch problem {
    return :rejected(:unset(problem))
  }

  :labels(block, copies)
}

fn parse_copies(cell: Str, usual: Copies) -> Copies? {
  if cell.is_empty() { usual } else { Copies.of(try cell.parse_digits(10)) }
}
