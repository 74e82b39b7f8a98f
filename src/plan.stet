// Decides which record goes on which label. Positions are counted from 0 here, and run on from one
// sheet to the next.

// The limit catches a phone number in the column of counts, before it fills the disk with pages.
pub const max_copies = 1_000_000

pub type Copies = Int where 0 <= it <= max_copies

// `record` is its record's index, and `number` its place among that record's labels, from 1.
pub data Label { record: Int, number: Int }

// One position of the stack, and what becomes of it.
pub type Spot = gone | label(Label) | spare

// The labels, in the order that they're printed.
pub spec fn printed(spots: [Spot]) -> [Label] {
  spots.filter_map(spot => if spot is :label(label) { label } else { none })
}

pub spec fn count_for(labels: [Label], record: Int) -> Int {
  labels.count(label => label.record == record)
}

pub spec fn are_in_order(labels: [Label]) -> Bool { labels.map(label => label.record).is_sorted() }

// Each label's number is one more than how many of its record's come before it.
pub spec fn are_numbered(labels: [Label]) -> Bool {
  every at, label in labels { label.number == count_for(labels[..at], label.record) + 1 }
}

pub spec fn marks_what_is_gone(spots: [Spot], gone: [Bool]) -> Bool {
  every at, spot in spots { (spot is :gone) == (at < gone.size and gone[at]) }
}

// Spare labels come only after the last that's printed, and on its sheet.
pub spec fn wastes_nothing(spots: [Spot], per_sheet: Int) -> Bool {
  is_packed = every at, spot in spots {
    if spot is :spare {
      every later in at..spots.size { spots[later] is not :label(_) }
    }
  }

  is_packed
    and (spots.is_empty()
      or any at in max(spots.size - per_sheet, 0)..spots.size { spots[at] is :label(_) })
}

// Lists the labels that each record gets.
pub fn print_order(copies: [Copies]) -> List<Label> {
  claim every record, count in copies { count_for(result, record) == count }
  claim every label in result {
    0 <= label.record < copies.size and 1 <= label.number <= copies[label.record]
  }

  claim are_in_order(result) and are_numbered(result)

  var order = List<Label>()
  for record, count in copies {
    for done in 0..count {
      invariant every earlier in 0..record { count_for(order, earlier) == copies[earlier] }
      invariant count_for(order, record) == done
      invariant every label in order {
        0 <= label.record <= record and 1 <= label.number <= copies[label.record]
      }

      invariant are_in_order(order) and are_numbered(order)

      order.push(Label { record, number: done + 1 })
    }
  }

  order
}

// Positions past the end of `gone` are on new sheets.
fn is_gone(gone: [Bool], position: Size) -> Bool { position < gone.size and gone[position] }

// Puts the labels on the free positions, and returns the spots of all the sheets that it takes.
pub fn place(order: [Label], gone: [Bool], per_sheet: Int) -> List<Spot> {
  require per_sheet > 0

  // Every label is printed once, in order.
  claim printed(result) == order

  // A position that's gone is never printed on, and no other is taken to be gone.
  claim marks_what_is_gone(result, gone)

  claim result.size % per_sheet == 0 and wastes_nothing(result, per_sheet)

  var spots = List<Spot>()
  for label in order {
    invariant spots.is_empty() or spots[spots.size - 1] is :label(_)

    while is_gone(gone, spots.size) {
      invariant marks_what_is_gone(spots, gone)

      spots.push(:gone)
    }

    spots.push(:label(label))
  }

  end = spots.size
  for at in end..end.round_up(per_sheet) {
    invariant spots.size == at and (end == 0 or spots[end - 1] is :label(_))

    spots.push(if is_gone(gone, at) { :gone } else { :spare })
  }

  spots
}
