// Works out what each record of the list comes to: its labels, or its problem.
//
// The claims here say "the best label" in two ways. Those of `merge` are the promise to the user,
// so they go by the layout's own rule for its sizes, in the terms of specs/merge.stet. A Form has
// only the list of sizes that was worked out from that rule, so its claims go by the list, in the
// terms of proofs/merge.stet. A lemma there shows that the second way implies the first.
part specs/merge, proofs/merge

import unicode
import ./fields
import ./fit { Frame, Points, Sizes }
import ./layout { Layout }
import ./plan { Copies }
import ./records { Record, Table }
import ./shape { Shape }
import ./stack { Scale }
import ./template { Numbering, Source, Template }
import ./typeset { Block, Passage }

// The limit on a whole run catches a column of ZIP codes that's taken for the counts.
const max_labels = 1_000_000

// How many labels each record gets: what its cell in `column` says, or `usual` if that's empty.
pub data Quantity { usual: Copies = 1, column: Text? = none }

pub type Problem = cell_count(found: Size, wanted: Size) | bad_copies(Text) | unset(typeset.Problem)

Problem is Shown {
  fn text(self) -> Text {
    match self {
      :cell_count(found, wanted) => "it has {found.with_noun("cell")}, but the header has {wanted}"
      :bad_copies(cell) =>
        "\"{cell}\" isn't a number of labels from 0 to {plan.max_copies.with_commas()}"
      :unset(problem) => problem.text()
    }
  }
}

pub data TooManyLabels { total: Int }

TooManyLabels is Shown {
  fn text(self) -> Text {
    "the run asks for {@total.with_commas()} labels, and the limit is {max_labels.with_commas()}. "
      + "Check --copies and --copies-column"
  }
}

type Blocks = List<Block> where it.size <= plan.max_copies

// Labels that are all alike share one block, and numbered ones have one each.
pub type Outcome = labels(Block, Copies) | numbered(Blocks) | not_wanted | rejected(Problem)

pub fn Outcome.copies(self) -> Copies {
  match self {
    :labels(_, copies) => copies
    :numbered(blocks) => blocks.size
    :not_wanted | :rejected(_) => 0
  }
}

// Returns an outcome for each record, in the list's order.
pub fn merge(list: Table, wanted: Layout, label: Shape, quantity: Quantity) -> List<Outcome> {
  claim if succeeds { result.size == list.records.size }
  claim if succeeds {
    quantity.column_in(list) returns column and every at, record in list.records {
      result[at].has_count(copies_asked(record, column, quantity.usual))
        and (result[at] is :rejected(:cell_count(_, _))) == (record.cells.size != list.columns.size)
    }
  }

  // The run is refused for its size only if it's over the limit, and then with its true total.
  claim if succeeds {
    quantity.is_within_limit(list) and result.sum(outcome => outcome.count()) <= run_limit()
  }

  claim if fails TooManyLabels(refused) {
    quantity.column_in(list) returns column
      and refused.total == total_asked(list, column, quantity.usual)
      and refused.total > run_limit()
  }

  // Each label is made from its own record and its own number, and a record's text is rejected only
  // for a reason that's true of one of its labels.
  claim if succeeds {
    template_for(list, wanted) returns pattern
      and wanted.frame(label) returns frame
      and quantity.column_in(list) returns column
      and every at, record in list.records {
        match result[at] {
          :rejected(:unset(problem)) => copies_asked(record, column, quantity.usual) is some(copies)
            and any number in 1..=copies {
              text = pattern.merge(record.cells, Numbering { number, copies })
              problem.is_true_of(text, fits_at_no_size(text, wanted, frame))
            }
          else => every number in 1..=result[at].count() {
            numbering = Numbering { number, copies: result[at].count() }
            if pattern.merge(record.cells, numbering) returns text {
              result[at].label(number) is some(block) and is_best_label(block, text, wanted, frame)
            }
          }
        }
      }
  }

  form = Form {
    columns: list.columns.size,
    template: template_for(list, wanted),
    frame: wanted.frame(label),
    sizes: wanted.sizes(),
    usual_copies: quantity.usual,
    copies_column: quantity.column_in(list),
  }

  // This comes first, since fitting that many labels could take hours.
  total = list.records.sum(record => form.labels_asked(record))
  if total > max_labels { fail TooManyLabels { total } }

  proof sizes_are_allowed(form, wanted)
  outcomes = list.records.map(record => form.outcome(record))
  proof gets_no_more_than_asked(outcomes, list.records, form)
  outcomes
}

// The names of the columns that `merge` will look for, even those that it can do without.
pub fn needed_columns(wanted: Layout, quantity: Quantity) -> List<Text> {
  var names = fields.names_in(fields.parse(wanted))
  if quantity.column is some(name) { names.push(name) }
  names
}

fn template_for(list: Table, wanted: Layout) -> Template {
  template.parse(wanted, name => source_in(list, name))
}

// A column comes before a number of the same name.
fn source_in(list: Table, name: Str) -> Source {
  match unicode.name_key(name) {
    "#copy" if not list.has_column(name) => :number
    "#copies" if not list.has_column(name) => :copies
    else => :column(list.column(name))
  }
}

fn Quantity.column_in(self, list: Table) -> Size? { @column.map(name => list.column(name)) }

// All that's the same for every record.
type Form {
  columns: Size,
  template: Template,
  frame: Frame,
  sizes: Sizes,
  usual_copies: Copies,
  copies_column: Size?,
}

// How many labels a record asks for, or why that can't be told.
type Request = copies(Copies) | wrong_cell_count | not_a_count(Str)

fn Form.request(self, record: Record) -> Request {
  // A stray or missing separator puts the cells under the wrong columns.
  if record.cells.size != @columns { return :wrong_cell_count }

  column = @copies_column else return :copies(@usual_copies)
  cell = unicode.trim(record.cells[column])
  if cell.is_empty() { return :copies(@usual_copies) }
  count = cell.parse_digits(10) else return :not_a_count(cell)
  :copies(Copies.of(count) else return :not_a_count(cell))
}

// What the record adds to the run's total, even if its text can't be printed.
fn Form.labels_asked(self, record: Record) -> Copies {
  if @request(record) is :copies(copies) { copies } else { 0 }
}

fn Form.outcome(self, record: Record) -> Outcome {
  claim result.has_count(copies_asked(record, @copies_column, @usual_copies))
  claim (result is :rejected(:cell_count(_, _))) == (record.cells.size != @columns)
  claim @has_best_labels(result, record.cells)
  claim if result is :rejected(:unset(problem)) {
    copies_asked(record, @copies_column, @usual_copies) is some(copies)
      and any number in 1..=copies {
        @is_reason(problem, @template.merge(record.cells, Numbering { number, copies }))
      }
  }

  match @request(record) {
    :wrong_cell_count => :rejected(:cell_count(record.cells.size, @columns))
    :not_a_count(cell) => :rejected(:bad_copies(cell))
    :copies(0) => :not_wanted
    :copies(copies) => @labels(record.cells, copies) catch problem { :rejected(:unset(problem)) }
  }
}

// It fails if any one of the labels can't be set, so a record never gets just some of them.
fn Form.labels(self, cells: [Text], copies: Copies) -> Outcome {
  require copies > 0
  claim if succeeds {
    result is :labels(_, _) | :numbered(_) and result.count() == copies
  }

  claim if succeeds { @has_best_labels(result, cells) }
  claim if fails problem {
    any number in 1..=copies {
      @is_reason(problem, @template.merge(cells, Numbering { number, copies }))
    }
  }

  if not @template.shows_number() {
    block = @block(cells, Numbering { number: 1, copies })
    proof first_block_suits_all(self, cells, copies, block)
    return :labels(block, copies)
  }

  var blocks = List<Block>()
  for done in 0..copies {
    invariant blocks.size == done and every number in 1..=done {
      @is_best(blocks[number - 1], @template.merge(cells, Numbering { number, copies }))
    }

    blocks.push(@block(cells, Numbering { number: done + 1, copies }))
  }

  :numbered(blocks)
}

fn Form.block(self, cells: [Text], numbering: Numbering) -> Block {
  claim if succeeds { @is_best(result, @template.merge(cells, numbering)) }
  claim if fails problem { @is_reason(problem, @template.merge(cells, numbering)) }

  typeset.set(@template.merge(cells, numbering), @frame, @sizes)
}
