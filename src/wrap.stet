// Breaks words into lines, each of which has its own amount of room.
//
// Filling each line in turn isn't enough on a round label. "Mr B Featherstonehaugh" may fit only if
// "B" is held back, so that the long word comes on the wide middle line. So this follows every
// place where a line could end.
import ./font { space_width }

// All that wrapping needs to know of a word. `starts_line` is set for the first word of each line
// of the layout.
pub data MeasuredWord { width: Size, starts_line: Bool }

pub spec fn line_width(words: [MeasuredWord], start: Int, end: Int) -> Int {
  if 0 <= start <= end <= words.size {
    words[start..end].sum(word => word.width + space_width) - space_width
  } else {
    0
  }
}

// Whether the words in `start..end` can be one line.
pub spec fn line_fits(words: [MeasuredWord], start: Int, end: Int, room: Int) -> Bool {
  0 <= start < end <= words.size
    and line_width(words, start, end) <= room
    and every at in start + 1..end { not words[at].starts_line }
}

// Line n has the words in `breaks[n]..breaks[n + 1]`, so together the lines have every word once.
pub spec fn is_wrapping(words: [MeasuredWord], rooms: [Int], breaks: [Size]) -> Bool {
  breaks.size == rooms.size + 1
    and breaks[0] == 0
    and breaks[rooms.size] == words.size
    and every line, room in rooms { line_fits(words, breaks[line], breaks[line + 1], room) }
}

// So there are never more lines than words.
pub proof fn no_line_is_empty(words: [MeasuredWord], rooms: [Int], breaks: [Size], count: Size) {
  require is_wrapping(words, rooms, breaks) and count <= rooms.size
  decreases count
  claim count <= breaks[count]

  if count > 0 { no_line_is_empty(words, rooms, breaks, count - 1) }
}

// For each place between words, where a line that ends there starts, or none if none can end there.
type Starts = List<Size?>

// Each line in `starts` fits, and begins where the line above can end.
spec fn has_only_real_lines(
  starts: [Size?],
  words: [MeasuredWord],
  above: [Size?],
  room: Int,
) -> Bool {
  every end, found in starts {
    if found is some(start) {
      line_fits(words, start, end, room) and start < above.size and above[start] is not none
    }
  }
}

// Wherever such a line could end, `starts` has one.
spec fn has_every_end(starts: [Size?], words: [MeasuredWord], above: [Size?], room: Int) -> Bool {
  every end, found in starts {
    every start, before in above {
      if before is not none and line_fits(words, start, end, room) { found is not none }
    }
  }
}

// Works out the next line's Starts from those of the line above it.
fn next_line(words: [MeasuredWord], above: Starts, room: Int) -> Starts {
  require above.size == words.size + 1
  claim result.size == above.size
  claim has_only_real_lines(result, words, above, room), has_every_end(result, words, above, room)

  // Only the shortest line that ends with each word has to be tried. It begins at `start`.
  var starts: Starts = [none]
  var start = 0, width = -space_width
  for at, word in words {
    invariant starts.size == at + 1 and 0 <= start <= at and width == line_width(words, start, at)
    invariant start == 0 or (start < at and (above[start] is not none or words[start].starts_line))
    invariant every later in start + 1..at { above[later] is none and not words[later].starts_line }

    if above[at] is not none or word.starts_line {
      start = at
      width = word.width
    } else {
      width += space_width + word.width
    }

    starts.push(if above[start] is not none and width <= room { start } else { none })
  }

  starts
}

// Returns the breaks that spread the words over exactly these lines, if there's any way to. Of the
// ways, it takes the one that leaves the least for the last lines.
pub fn wrap(words: [MeasuredWord], rooms: [Int]) -> List<Size>? {
  claim if result is some(breaks) { is_wrapping(words, rooms, breaks) }
  claim if result is none {
    every breaks: List<Size> { not is_wrapping(words, rooms, breaks) }
  }

  // The first entry stands for the top of the label, where the only place to be is the first word.
  var top: Starts = List.filled(words.size + 1, none)
  top[0] = 0
  var lines: List<Starts> = [top]
  for line, room in rooms {
    invariant lines.size == line + 1 and every end, found in lines[0] { found is none or end == 0 }
    invariant every starts in lines { starts.size == words.size + 1 }
    invariant every done in 0..line {
      has_only_real_lines(lines[done + 1], words, lines[done], rooms[done])
    }

    invariant every breaks: List<Size> {
      if is_wrapping(words, rooms, breaks) {
        breaks[line] <= words.size and lines[line][breaks[line]] is not none
      }
    }

    lines.push(next_line(words, lines[line], room))
  }

  if lines[rooms.size][words.size] is none { return none }

  var breaks: List<Size> = List.filled(rooms.size + 1, words.size)
  for line in reverse 0..rooms.size {
    invariant breaks.size == rooms.size + 1 and breaks[rooms.size] == words.size
    invariant breaks[line] <= words.size and lines[line][breaks[line]] is not none
    invariant every done in line..rooms.size {
      line_fits(words, breaks[done], breaks[done + 1], rooms[done])
    }

    breaks[line] = lines[line + 1][breaks[line + 1]] else panic("a line ends where the next starts")
  }

  breaks
}

// Where the longest line that begins at `start` ends. It's `start` if not even one word fits.
fn furthest_end(words: [MeasuredWord], start: Size, room: Int) -> Size {
  require start <= words.size
  claim start <= result <= words.size

  // A line that begins earlier gets no further.
  claim every first in 0..start + 1 {
    every end in result + 1..words.size + 1 { not line_fits(words, first, end, room) }
  }

  var width = -space_width
  for at in start..words.size {
    invariant width == line_width(words, start, at)

    width += space_width + words[at].width
    if width > room or (at > start and words[at].starts_line) { return at }
  }

  words.size
}

// How many lines the words need if none is wider than `widest`. It's more than there are words if
// one of them is too wide.
pub fn fewest_lines(words: [MeasuredWord], widest: Int) -> Size {
  claim every rooms: List<Int> {
    every breaks: List<Size> {
      if is_wrapping(words, rooms, breaks) and rooms.all(room => room <= widest) {
        result <= rooms.size
      }
    }
  }

  var start = 0, count = 0
  while start < words.size and count <= words.size {
    invariant every rooms: List<Int> {
      every breaks: List<Size> {
        if is_wrapping(words, rooms, breaks) and rooms.all(room => room <= widest) {
          count <= rooms.size and breaks[count] <= start
        }
      }
    }

    start = furthest_end(words, start, widest)
    count += 1
  }

  count
}
