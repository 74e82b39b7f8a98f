// Finds the largest size at which runs of lines fit a frame, one below the other, when each run has
// a size of its own.
//
// On a round label a line's room depends on how tall the whole text is, and that depends on where
// every run is broken. So this tries each total that the lines' sizes could add up to. Once that's
// chosen, all that a run needs to know of those above it is how far down they end.
import ./fit { Frame, Points, Sizes, Slot, Tenths }
import ./wrap { Word }

pub type Percent = Int where 10 <= it <= 100

// The words of neighboring lines that have the same share of the label's size.
pub data Run { percent: Percent, words: List<Word> }

// A label's size, and the smallest that any of its lines may have.
pub data Scale { label: Points, smallest: Points }

pub fn Scale.size_of(self, percent: Percent) -> Points {
  // It's the share, rounded down to a tenth of a point, unless that's below the smallest size.
  claim result >= @smallest and 100 * (result.units + 1) > percent * @label.units
  claim result == @smallest or 100 * result.units <= percent * @label.units

  Tenths.units(max(@label.units * percent / 100, @smallest.units))
}

// Where one run goes, and where its lines are broken.
pub data Part { slot: Slot, breaks: List<Size> }

// A part for each run, or for each of the first few.
pub type Way = List<Part>

// What the sizes of the lines in the first `count` parts add up to.
pub spec fn depth(way: [Part], count: Int) -> Int {
  if count <= 0 or count > way.size { return 0 }
  slot = way[count - 1].slot
  slot.above + slot.count * slot.size.units
}

pub spec fn line_count(way: [Part]) -> Int { way.sum(part => part.slot.count) }

// Whether the first runs fit that way, each right below the last, in a text with that total.
spec fn begins(way: [Part], runs: [Run], frame: Frame, scale: Scale, total: Int) -> Bool {
  way.size <= runs.size and every at, part in way {
    part.slot.size == scale.size_of(runs[at].percent)
      and part.slot.above == depth(way, at)
      and part.slot.total == total
      and frame.fits(runs[at].words, part.slot, part.breaks)
  }
}

// Whether all of the runs fit that way, centered from top to bottom.
pub spec fn fits(way: [Part], runs: [Run], frame: Frame, scale: Scale) -> Bool {
  way.size == runs.size and begins(way, runs, frame, scale, depth(way, way.size))
}

// How many words each line has, from the top.
fn line_lengths(way: [Part]) -> List<Int> {
  way.flat_map(part => List.filled_by(part.slot.count, at => part.breaks[at + 1] - part.breaks[at]))
}

fn count_lines(way: [Part]) -> Size {
  claim result == line_count(way)

  way.sum(part => part.slot.count)
}

// Fewer lines are better, then more words on the first line, then on the second, and so on.
fn is_better(way: [Part], other: [Part]) -> Bool {
  (lines, other_lines) = (count_lines(way), count_lines(other))
  lines < other_lines or (lines == other_lines and line_lengths(way) > line_lengths(other))
}

// Each total that some runs' lines might add up to, with the fewest lines that make it.
type Totals = Map<Size, Size>

// What's known of a run at one of the label's sizes, before any total is tried: its own size, the
// fewest lines that it might take, and what the runs below it might add up to.
data Bounds { size: Points, fewest: Size, below: Totals }

// The most lines that the run could have, if their sizes add up to no more than `space`.
fn Bounds.most(self, run: Run, space: Int) -> Int { min(run.words.size, space / @size.units) }

// What the run and those below it might add up to.
fn Bounds.totals(self, run: Run, max_total: Size) -> Totals {
  var totals = Map<Size, Size>()
  for rest, lines in @below {
    for count in @fewest..@most(run, max_total - rest) + 1 {
      edit fewest = totals.get_or_insert(rest + count * @size.units, lines + count)
      fewest = min(fewest, lines + count)
    }
  }

  totals
}

// Returns each run's bounds, and what all of the runs might add up to.
fn survey(runs: [Run], frame: Frame, scale: Scale) -> (List<Bounds>, Totals) {
  var bounds = List<Bounds>(), totals = Map<Size, Size>()
  totals[0] = 0
  for at in reverse 0..runs.size {
    size = scale.size_of(runs[at].percent)
    own = Bounds { size, fewest: frame.fewest_lines(runs[at].words, size), below: totals }
    totals = own.totals(runs[at], frame.max_total())
    bounds.insert(0, own)
  }

  (bounds, totals)
}

// For each depth at which the runs so far can end, the best way that ends there.
type Ways = Map<Size, Way>

fn add_run(ways: Ways, run: Run, bounds: Bounds, frame: Frame, total: Size) -> Ways {
  var longer = Map<Size, Way>()
  for above, way in ways {
    for count in bounds.fewest..bounds.most(run, total - above) + 1 {
      end = above + count * bounds.size.units
      if not bounds.below.has(total - end) { continue }
      slot = Slot { size: bounds.size, count, above, total }
      breaks = frame.wrap_in(run.words, slot) else continue
      found = way + [Part { slot, breaks }]
      if longer.get(end) is some(known) and not is_better(found, known) { continue }
      longer[end] = found
    }
  }

  longer
}

// Whether the run fits in any place where those below it might leave it.
fn might_fit(run: Run, bounds: Bounds, frame: Frame, total: Size) -> Bool {
  for rest, _ in bounds.below {
    if rest > total { continue }
    for count in bounds.fewest..bounds.most(run, total - rest) + 1 {
      above = total - rest - count * bounds.size.units
      slot = Slot { size: bounds.size, count, above, total }
      if frame.wrap_in(run.words, slot) is not none { return true }
    }
  }

  false
}

// The best of the ways whose lines' sizes add up to just that total.
fn best_with_total(runs: [Run], bounds: [Bounds], frame: Frame, total: Size) -> Way? {
  // Otherwise a wide line near the bottom is only met after all that's above it has been set.
  for at in reverse 1..runs.size {
    if not might_fit(runs[at], bounds[at], frame, total) { return none }
  }

  var ways = Map<Size, Way>()
  ways[0] = []
  for at, run in runs { ways = add_run(ways, run, bounds[at], frame, total) }
  ways.swap_remove(total)
}

fn best_way(runs: [Run], frame: Frame, scale: Scale) -> Way? {
  claim if result is some(way) { fits(way, runs, frame, scale) }
  claim every other: Way {
    if fits(other, runs, frame, scale) {
      result is some(way) and line_count(way) <= line_count(other)
    }
  }

  (bounds, totals) = survey(runs, frame, scale)
  var best: Way? = none
  for total, fewest in totals {
    if best is some(known) and count_lines(known) < fewest { continue }
    way = best_with_total(runs, bounds, frame, total) else continue
    if best is some(known) and not is_better(way, known) { continue }
    best = way
  }

  best
}

pub data Fit { size: Points, way: Way }

pub fn largest_fit(runs: [Run], frame: Frame, sizes: Sizes) -> Fit? {
  require not sizes.is_empty()

  spec least = sizes[sizes.size - 1]
  claim if result is some(found) {
    sizes.has(found.size)
      and fits(found.way, runs, frame, Scale { label: found.size, smallest: least })
  }

  // However the lines were broken, no larger size would fit. If the answer is none, no size would.
  claim every size in sizes {
    every other: Way {
      if fits(other, runs, frame, Scale { label: size, smallest: least }) {
        result is some(found) and found.size >= size
      }
    }
  }

  smallest = sizes[sizes.size - 1]
  for size in sizes {
    if best_way(runs, frame, Scale { label: size, smallest }) is some(way) {
      return Fit { size, way }
    }
  }

  none
}
