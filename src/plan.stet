// Decides which record goes on which label. Positions are counted from 0 here, and run on from one
// sheet to the next.

// The limit catches a phone number in the column of counts, before it fills the disk with pages.
pub const max_copies = 1_000_000

pub type Copies = Int where 0 <= it <= max_copies

// What becomes of one position. A label holds its record's index.
pub type Cell = gone | label(Int) | spare

// The records of the labels, in the order that they're printed.
pub spec fn printed(cells: [Cell]) -> [Int] {
  cells.filter_map(cell => if cell is :label(record) { record } else { none })
}

pub spec fn marks_what_is_gone(cells: [Cell], gone: [Bool]) -> Bool {
  every at, cell in cells { (cell is :gone) == (at < gone.size and gone[at]) }
}

// Spare labels come only after the last that's printed, and on its sheet.
pub spec fn wastes_nothing(cells: [Cell], per_sheet: Int) -> Bool {
  is_packed = every at, cell in cells {
    if cell is :spare {
      every later in at..cells.size { cells[later] is not :label(_) }
    }
  }

  is_packed
    and (cells.is_empty()
      or any at in max(cells.size - per_sheet, 0)..cells.size { cells[at] is :label(_) })
}

// Lists each record's index once for each label that it gets.
pub fn print_order(copies: [Copies]) -> List<Int> {
  claim every record, count in copies { result.count(each => each == record) == count }
  claim every record in result { 0 <= record < copies.size }
  claim result.is_sorted()

  var order = List<Int>()
  for record, count in copies {
    for _ in 0..count { order.push(record) }
  }

  order
}

// Positions past the end of `gone` are on new sheets.
fn is_gone(gone: [Bool], position: Size) -> Bool { position < gone.size and gone[position] }

// Puts the labels on the free positions, and returns the cells of all the sheets that it takes.
pub fn place(order: [Int], gone: [Bool], per_sheet: Int) -> List<Cell> {
  require per_sheet > 0

  // Every label is printed once, in order.
  claim printed(result) == order

  // A position that's gone is never printed on, and no other is taken to be gone.
  claim marks_what_is_gone(result, gone)

  claim result.size % per_sheet == 0 and wastes_nothing(result, per_sheet)

  var cells = List<Cell>()
  for record in order {
    invariant cells.is_empty() or cells[cells.size - 1] is :label(_)

    while is_gone(gone, cells.size) {
      invariant marks_what_is_gone(cells, gone)

      cells.push(:gone)
    }

    cells.push(:label(record))
  }

  end = cells.size
  for at in end..end.round_up(per_sheet) {
    invariant cells.size == at and (end == 0 or cells[end - 1] is :label(_))

    cells.push(if is_gone(gone, at) { :gone } else { :spare })
  }

  cells
}
