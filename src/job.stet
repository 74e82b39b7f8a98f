// A print run: the records' labels, laid out on a stack of sheets. Page n is printed on sheet n.
import markup
import ./merge { Outcome }
import ./plan { Cell }
import ./sheet { Sheet }
import ./svg
import ./typeset { Block }
import ./used

pub type Job { sheet: Sheet, outcomes: List<Outcome>, cells: List<Cell> }

// `gone` has the positions of the partly used sheets, one sheet after another.
pub fn Job.new(sheet: Sheet, take outcomes: List<Outcome>, gone: [Bool]) -> Job {
  order = plan.print_order(outcomes.map(outcome => outcome.copies()))
  Job { sheet, outcomes, cells: plan.place(order, gone, sheet.positions()) }
}

pub fn Job.page_count(self) -> Size { @cells.size / @sheet.positions() }

fn Job.cells_on(self, page: Size) -> [Cell] {
  @cells[page * @sheet.positions()..(page + 1) * @sheet.positions()]
}

fn Job.block(self, record: Int) -> read Block {
  :labels(block, _) = @outcomes[record] else panic("only records with labels are placed")
  block
}

pub fn Job.draw(self, page: Size) -> Text {
  var drawings = List<Html>()
  for position, cell in @cells_on(page) {
    if cell is :label(record) {
      drawings.push(svg.lettering(@block(record), @sheet.center(position)))
    }
  }

  svg.page(@sheet, drawings)
}

pub fn Job.describe(self, page: Size) -> Text {
  is_printed = @cells_on(page).map(cell => cell is :label(_))
  count = is_printed.count(each => each)
  if count == 0 { return "blank, since that sheet has no labels left" }
  "{count.with_noun("label")} at {used.format(is_printed)}"
}

// The totals, and what to say about the last sheet when it next comes out of the drawer.
pub fn Job.summary(self) -> List<Text> {
  pages = @page_count()
  if pages == 0 { return ["There are no labels to print."] }
  labels = @cells.count(cell => cell is :label(_))
  var lines: List<Text> = ["{labels.with_noun("label")} on {pages.with_noun("sheet")}."]
  last = @cells_on(pages - 1)
  spare = last.count(cell => cell is :spare)
  if spare > 0 {
    gone = used.format(last.map(cell => cell is not :spare))
    lines.push("The last sheet will have {spare} left. Next time, give it as --used {gone}")
  }

  lines
}
