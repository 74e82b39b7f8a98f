// A print run: the records' labels, laid out on a stack of sheets. Page n is printed on sheet n.
import markup
import ./correction { Correction }
import ./merge { Outcome }
import ./plan { Spot, Label }
import ./sheet { Point, Sheet }
import ./svg
import ./typeset { Block }
import ./used

pub type Job { sheet: Sheet, aim: Correction, outcomes: List<Outcome>, spots: List<Spot> }
  // Each record has exactly its number of labels, in the list's order, on whole sheets.
  claim every record, outcome in @outcomes {
    plan.count_for(plan.printed(@spots), record) == outcome.count()
  }

  claim plan.are_in_order(plan.printed(@spots))

  // A label's number is its place among its record's labels, across used positions and sheets.
  claim plan.are_numbered(plan.printed(@spots))
  claim every spot in @spots {
    if spot is :label(label) {
      0 <= label.record < @outcomes.size and 1 <= label.number <= @outcomes[label.record].count()
    }
  }

  claim @spots.size % @sheet.positions() == 0 and plan.wastes_nothing(@spots, @sheet.positions())

// Both are counted from 1.
pub data OffThePage { sheet: Int, position: Int }

OffThePage is Shown {
  fn text(self) -> Text {
    "the correction would push text off the page, at position {@position} of sheet {@sheet}. "
      + "Give the layout more padding"
  }
}

// `gone` has the positions of the partly used sheets, one sheet after another.
pub fn Job.new(sheet: Sheet, aim: Correction, take outcomes: List<Outcome>, gone: [Bool]) -> Job {
  claim if succeeds {
    result.sheet == sheet and identical(result.aim, aim) and result.outcomes == old outcomes
  }

  claim if succeeds { plan.marks_what_is_gone(result.spots, gone) }

  order = plan.print_order(outcomes.map(outcome => outcome.copies()))
  per_sheet = sheet.positions()
  job = Job { sheet, aim, outcomes, spots: plan.place(order, gone, per_sheet) }
  for at, spot in job.spots {
    if spot is :label(label) and not job.is_on_page(job.block(label), at % per_sheet) {
      fail OffThePage { sheet: at / per_sheet + 1, position: at % per_sheet + 1 }
    }
  }

  job
}

// What's drawn outside the page is cut off, even if the printer would have put it on the paper.
fn Job.is_on_page(self, block: Block, position: Size) -> Bool {
  center = @sheet.center(position)
  block.corners().all(((right, down)) => {
    (x, y) = @aim.apply(Point { x: center.x + right, y: center.y + down })
    0.0 <= x <= F64(@sheet.across.page) and 0.0 <= y <= F64(@sheet.down.page)
  })
}

pub fn Job.page_count(self) -> Size {
  claim result * @sheet.positions() == @spots.size

  @spots.size / @sheet.positions()
}

fn Job.spots_on(self, page: Size) -> [Spot] {
  @spots[page * @sheet.positions()..(page + 1) * @sheet.positions()]
}

fn Job.block(self, label: Label) -> read Block {
  match @outcomes[label.record] {
    :labels(block, _) => block
    :numbered(blocks) => blocks[label.number - 1]
    :not_wanted | :rejected(_) => panic("only records with labels are placed")
  }
}

// A preview also shows the sheet itself, so it's for the screen or for plain paper.
pub type Kind = page | preview

spec fn label_count(spots: [Spot]) -> Int { spots.count(spot => spot is :label(_)) }

pub fn Job.draw(self, page: Size, kind: Kind) -> Text {
  // A page has its sheet's labels and nothing else, each with the block for its own record and
  // number at the center of its own position.
  claim last svg.page returned drawn and result == drawn
  claim before svg.page(paper, aim, drawings) {
    first = page * @sheet.positions()
    spots = @spots[first..first + @sheet.positions()]
    paper == @sheet
      and identical(aim, @aim)
      and if kind is :page {
        drawings.size == label_count(spots) and every position, spot in spots {
          if spot is :label(label) {
            @outcomes[label.record].label(label.number) is some(block)
              and identical(
                drawings[label_count(spots[..position])],
                svg.lettering(block, @sheet.center(position)),
              )
          }
        }
      }
  }

  var drawings = List<Html>()
  for position, spot in @spots_on(page) {
    invariant if kind is :page {
      spots = @spots_on(page)
      drawings.size == label_count(spots[..position]) and every done in 0..position {
        if spots[done] is :label(label) {
          @outcomes[label.record].label(label.number) is some(block)
            and label_count(spots[..done]) < drawings.size
            and identical(
              drawings[label_count(spots[..done])],
              svg.lettering(block, @sheet.center(done)),
            )
        }
      }
    }

    center = @sheet.center(position)
    if kind is :preview {
      drawings.push(
        svg.outline(@sheet.shape, center, fill: if spot is :gone { :gray } else { :clear })
      )
    }

    if spot is :label(label) { drawings.push(svg.lettering(@block(label), center)) }
  }

  svg.page(@sheet, @aim, drawings)
}

pub fn Job.describe(self, page: Size) -> Text {
  is_printed = @spots_on(page).map(spot => spot is :label(_))
  count = is_printed.count(each => each)
  if count == 0 { return "blank, since that sheet has no labels left" }
  "{count.with_noun("label")} at {used.format(is_printed)}"
}

// The totals, and what to say about the last sheet when it next comes out of the drawer.
pub fn Job.summary(self) -> List<Text> {
  pages = @page_count()
  if pages == 0 { return ["There are no labels to print."] }
  labels = @spots.count(spot => spot is :label(_))
  var lines: List<Text> = ["{labels.with_noun("label")} on {pages.with_noun("sheet")}."]
  last = @spots_on(pages - 1)
  spare = last.count(spot => spot is :spare)
  if spare > 0 {
    gone = used.format(last.map(spot => spot is not :spare))
    lines.push("The last sheet will have {spare} left. Next time, give it as --used {gone}")
  }

  lines
}
