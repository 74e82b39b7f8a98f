// Finds the largest size at which groups of lines fit a frame, one below the other, when each group
// has a size of its own.
//
// On a round label a line's room depends on how tall the whole text is, and that depends on where
// every group is broken. So this tries each total that the lines' sizes could add up to. Once
// that's chosen, all that a group needs to know of those above it is how far down they end.
//
// All the lines of a flush text lose room as it grows taller. So most of its totals can be ruled
// out before they're tried, as too small for the lines that they'd call for.
import ./fit { Frame, Points, Sizes, Slot, Tenths }
import ./wrap { MeasuredWord }

pub type Percent = Int where 10 <= it <= 100

// The words of neighboring lines that have the same share of the label's size.
pub data Group { percent: Percent, words: List<MeasuredWord> }

// A label's size, and the smallest that any of its lines may have.
pub data Scale { label: Points, smallest: Points }

pub fn Scale.size_of(self, percent: Percent) -> Points {
  // It's the share, rounded down to a tenth of a point, unless that's below the smallest size.
  claim result >= @smallest and 100 * (result.units + 1) > percent * @label.units
  claim result == @smallest or 100 * result.units <= percent * @label.units

  Tenths.units(max(@label.units * percent / 100, @smallest.units))
}

// Where one group goes, and where its lines are broken.
pub data Part { slot: Slot, breaks: List<Size> }

// A part for each group, or for each of the first few.
pub type Way = List<Part>

// What the sizes of the lines in the first `count` parts add up to.
pub spec fn depth(way: [Part], count: Int) -> Int {
  if 0 < count <= way.size { way[count - 1].slot.end() } else { 0 }
}

pub spec fn line_count(way: [Part]) -> Int { way.sum(part => part.slot.count) }

// Whether the groups fit that way, each right below the last, and centered from top to bottom.
pub spec fn fits(way: [Part], groups: [Group], frame: Frame, scale: Scale) -> Bool {
  way.size == groups.size and every at, part in way {
    part.slot.size == scale.size_of(groups[at].percent)
      and part.slot.above == depth(way, at)
      and part.slot.total == depth(way, way.size)
      and frame.fits(groups[at].words, part.slot, part.breaks)
  }
}

// How many words each line has, from the top.
fn line_lengths(way: [Part]) -> List<Int> {
  way.flat_map(part => List.filled_by(part.slot.count, at => part.breaks[at + 1] - part.breaks[at]))
}

fn count_lines(way: [Part]) -> Size {
  claim result == line_count(way)

  way.sum(part => part.slot.count)
}

// Fewer lines are better, then more words on the first line, then on the second, and so on.
fn is_better(way: [Part], other: [Part]) -> Bool {
  claim if result {
    line_count(way) <= line_count(other)
  } else {
    line_count(other) <= line_count(way)
  }

  (lines, other_lines) = (count_lines(way), count_lines(other))
  lines < other_lines or (lines == other_lines and line_lengths(way) > line_lengths(other))
}

// The least that the lines' sizes can add up to, given that they add up to `total` or more.
fn total_needed(groups: [Group], frame: Frame, scale: Scale, total: Size) -> Size {
  require total <= frame.max_total()
  claim every way: Way {
    if fits(way, groups, frame, scale) and total <= depth(way, way.size) {
      result <= depth(way, way.size)
    }
  }

  var needed = 0
  for at, group in groups {
    invariant every way: Way {
      if fits(way, groups, frame, scale) and total <= depth(way, way.size) {
        needed <= depth(way, at)
      }
    }

    size = scale.size_of(group.percent)
    needed += frame.fewest_lines(group.words, size, total) * size.units
  }

  needed
}

// No way that fits has a smaller total. If the answer is none, no way fits.
fn least_total(groups: [Group], frame: Frame, scale: Scale) -> Size? {
  claim if result is some(least) { least <= frame.max_total() }
  claim every way: Way {
    if fits(way, groups, frame, scale) { result is some(least) and least <= depth(way, way.size) }
  }

  var least = 0
  while least <= frame.max_total() {
    // Each bound narrows the lines, which gives a better one.
    invariant every way: Way {
      if fits(way, groups, frame, scale) { least <= depth(way, way.size) }
    }

    needed = total_needed(groups, frame, scale, least)
    if needed <= least { return least }
    least = needed
  }

  none
}

// Each total that some groups' lines might add up to, with the fewest lines that make it.
type Totals = Map<Size, Size>

// What's known of a group at one of the label's sizes, before any total is tried: its own size, the
// fewest lines that it might take, and what the groups below it might add up to.
data Bounds { size: Points, fewest: Size, below: Totals }

// Whether the bounds leave that slot open to the group.
spec fn Bounds.admit(self, group: Group, slot: Slot) -> Bool {
  slot.size == @size
    and @fewest <= slot.count <= group.words.size
    and @below.has(slot.total - slot.end())
}

spec fn admit_all(bounds: [Bounds], groups: [Group], way: [Part]) -> Bool {
  bounds.size == groups.size == way.size
    and every at, part in way { bounds[at].admit(groups[at], part.slot) }
}

// Whether the total is there, with no more than that many lines.
spec fn has_total(totals: Totals, total: Int, lines: Int) -> Bool {
  totals.get(total) is some(fewest) and fewest <= lines
}

// The most lines that the group could have, if their sizes add up to no more than `space`.
fn Bounds.most(self, group: Group, space: Int) -> Int {
  min(group.words.size, space.floor_div(@size.units))
}

// What the group and those below it might add up to.
fn Bounds.totals(self, group: Group, max_total: Size) -> Totals {
  claim every total, _ in result { total <= max_total }
  claim every slot: Slot {
    if @admit(group, slot)
        and slot.total <= max_total
        and @below.get(slot.total - slot.end()) is some(lines) {
      has_total(result, slot.total - slot.above, lines + slot.count)
    }
  }

  var totals = Map<Size, Size>()
  for rest, lines in @below {
    invariant every slot: Slot {
      under = slot.total - slot.end()
      if @admit(group, slot)
          and slot.total <= max_total
          and not _rest.has(under)
          and @below.get(under) is some(known) {
        has_total(totals, slot.total - slot.above, known + slot.count)
      }
    }

    spec before = totals
    for count in @fewest..@most(group, max_total - rest) + 1 {
      invariant every total, known in before { has_total(totals, total, known) }
      invariant every slot: Slot {
        if @admit(group, slot) and slot.total - slot.end() == rest and slot.count < count {
          has_total(totals, slot.total - slot.above, lines + slot.count)
        }
      }

      edit fewest = totals.get_or_insert(rest + count * @size.units, lines + count)
      fewest = min(fewest, lines + count)
    }
  }

  totals
}

// Returns each group's bounds, and what all of the groups might add up to.
fn survey(groups: [Group], frame: Frame, scale: Scale, least: Size) -> (List<Bounds>, Totals) {
  require least <= frame.max_total()
  proved require every way: Way {
    if fits(way, groups, frame, scale) { least <= depth(way, way.size) }
  }

  claim result.0.size == groups.size
    and every at, own in result.0 { own.size == scale.size_of(groups[at].percent) }
  claim every total, _ in result.1 { total <= frame.max_total() }

  // They rule out no way that fits.
  claim every way: Way {
    if fits(way, groups, frame, scale) {
      admit_all(result.0, groups, way)
        and has_total(result.1, depth(way, way.size), line_count(way))
    }
  }

  var bounds = List<Bounds>(), totals = Map<Size, Size>()
  totals[0] = 0
  for at in reverse 0..groups.size {
    invariant bounds.size == groups.size - at
    invariant every later, own in bounds { own.size == scale.size_of(groups[at + later].percent) }
    invariant every way: Way {
      if fits(way, groups, frame, scale) {
        has_total(totals, depth(way, way.size) - depth(way, at), line_count(way[at..]))
          and every later, own in bounds { own.admit(groups[at + later], way[at + later].slot) }
      }
    }

    size = scale.size_of(groups[at].percent)
    own = Bounds { size, fewest: frame.fewest_lines(groups[at].words, size, least), below: totals }
    totals = own.totals(groups[at], frame.max_total())
    prove every way: Way {
      if fits(way, groups, frame, scale) {
        own.admit(groups[at], way[at].slot)
          and has_total(totals, depth(way, way.size) - depth(way, at), line_count(way[at..]))
      }
    } by {
      prove way[at].slot.end() == depth(way, at + 1)
      prove line_count(way[at..]) == way[at].slot.count + line_count(way[at + 1..])
      prove own.admit(groups[at], way[at].slot)
    }

    bounds.insert(0, own)
  }

  (bounds, totals)
}

// For each depth at which the groups so far can end, the best way that ends there.
type Ways = Map<Size, Way>

// Whether a way ends at that depth, with no more than that many lines.
spec fn has_way(ways: Ways, end: Int, lines: Int) -> Bool {
  ways.get(end) is some(way) and line_count(way) <= lines
}

// Whether the group fits that way, in a text with that total, and the bounds leave it open.
spec fn is_open(part: Part, group: Group, bounds: Bounds, frame: Frame, total: Int) -> Bool {
  part.slot.total == total
    and bounds.admit(group, part.slot)
    and frame.fits(group.words, part.slot, part.breaks)
}

fn add_group(ways: Ways, group: Group, bounds: Bounds, frame: Frame, total: Size) -> Ways {
  require total <= frame.max_total()
  claim every end, way in result {
    way.last() is some(part)
      and is_open(part, group, bounds, frame, total)
      and part.slot.end() == end
      and ways.get(part.slot.above) is some(before)
      and way == before + [part]
  }

  claim every part: Part {
    if is_open(part, group, bounds, frame, total) and ways.get(part.slot.above) is some(before) {
      has_way(result, part.slot.end(), line_count(before) + part.slot.count)
    }
  }

  var longer = Map<Size, Way>()
  for above, way in ways {
    invariant every part: Part {
      if is_open(part, group, bounds, frame, total)
          and not _rest.has(part.slot.above)
          and ways.get(part.slot.above) is some(before) {
        has_way(longer, part.slot.end(), line_count(before) + part.slot.count)
      }
    }

    spec earlier = longer
    for count in bounds.fewest..bounds.most(group, total - above) + 1 {
      invariant every end, known in earlier { has_way(longer, end, line_count(known)) }
      invariant every part: Part {
        if is_open(part, group, bounds, frame, total)
            and part.slot.above == above
            and part.slot.count < count {
          has_way(longer, part.slot.end(), line_count(way) + part.slot.count)
        }
      }

      end = above + count * bounds.size.units
      if not bounds.below.has(total - end) { continue }
      slot = Slot { size: bounds.size, count, above, total }
      breaks = frame.wrap_in(group.words, slot) else continue
      found = way + [Part { slot, breaks }]
      if longer.get(end) is some(known) and not is_better(found, known) { continue }
      longer[end] = found
    }
  }

  longer
}

// Whether the group fits in any place where those below it might leave it.
fn might_fit(group: Group, bounds: Bounds, frame: Frame, total: Size) -> Bool {
  require total <= frame.max_total()
  claim every part: Part {
    if is_open(part, group, bounds, frame, total) { result }
  }

  for rest, _ in bounds.below {
    invariant every part: Part {
      if is_open(part, group, bounds, frame, total) { _rest.has(total - part.slot.end()) }
    }

    for count in bounds.fewest..bounds.most(group, total - rest) + 1 {
      invariant every part: Part {
        if is_open(part, group, bounds, frame, total) and total - part.slot.end() == rest {
          part.slot.count >= count
        }
      }

      above = total - rest - count * bounds.size.units
      slot = Slot { size: bounds.size, count, above, total }
      if frame.wrap_in(group.words, slot) is not none { return true }
    }
  }

  false
}

// Whether each part is open to its group, and right below the last.
spec fn are_open(way: [Part], groups: [Group], bounds: [Bounds], frame: Frame, total: Int) -> Bool {
  way.size <= groups.size == bounds.size and every at, part in way {
    part.slot.above == depth(way, at) and is_open(part, groups[at], bounds[at], frame, total)
  }
}

spec fn is_whole(way: [Part], groups: [Group], bounds: [Bounds], frame: Frame, total: Int) -> Bool {
  way.size == groups.size
    and depth(way, way.size) == total
    and are_open(way, groups, bounds, frame, total)
}

// The best of the ways whose lines' sizes add up to just that total.
fn best_with_total(groups: [Group], bounds: [Bounds], frame: Frame, total: Size) -> Way? {
  require total <= frame.max_total() and bounds.size == groups.size
  claim if result is some(way) { is_whole(way, groups, bounds, frame, total) }
  claim every other: Way {
    if is_whole(other, groups, bounds, frame, total) {
      result is some(way) and line_count(way) <= line_count(other)
    }
  }

  // Otherwise a wide line near the bottom is only met after all that's above it has been set.
  for at in reverse 1..groups.size {
    if not might_fit(groups[at], bounds[at], frame, total) { return none }
  }

  var ways = Map<Size, Way>()
  ways[0] = []
  for at, group in groups {
    invariant every end, way in ways {
      way.size == at and end == depth(way, at) and are_open(way, groups, bounds, frame, total)
    }

    invariant every other: Way {
      if is_whole(other, groups, bounds, frame, total) {
        has_way(ways, depth(other, at), line_count(other[..at]))
      }
    }

    ways = add_group(ways, group, bounds[at], frame, total)
  }

  ways.swap_remove(total)
}

fn best_way(groups: [Group], frame: Frame, scale: Scale) -> Way? {
  claim if result is some(way) { fits(way, groups, frame, scale) }
  claim every other: Way {
    if fits(other, groups, frame, scale) {
      result is some(way) and line_count(way) <= line_count(other)
    }
  }

  // Ruling totals out only pays if there are many, and the room depends on which it is.
  rules_out = groups.size > 1 and frame.has_moving_edge()
  least = if rules_out { try least_total(groups, frame, scale) } else { 0 }
  (bounds, totals) = survey(groups, frame, scale, least)
  var best: Way? = none
  for total, fewest in totals {
    invariant every other: Way {
      if fits(other, groups, frame, scale) and not _rest.has(depth(other, other.size)) {
        best is some(way) and line_count(way) <= line_count(other)
      }
    }

    if best is some(known) and count_lines(known) < fewest { continue }
    if rules_out and total_needed(groups, frame, scale, total) > total { continue }
    way = best_with_total(groups, bounds, frame, total) else continue
    if best is some(known) and not is_better(way, known) { continue }
    best = way
  }

  best
}

pub data Fit { size: Points, way: Way }

pub fn largest_fit(groups: [Group], frame: Frame, sizes: Sizes) -> Fit? {
  require not sizes.is_empty()

  spec least = sizes[sizes.size - 1]
  claim if result is some(found) {
    sizes.has(found.size)
      and fits(found.way, groups, frame, Scale { label: found.size, smallest: least })
  }

  // However the lines were broken, no larger size would fit. If the answer is none, no size would.
  claim every size in sizes {
    every other: Way {
      if fits(other, groups, frame, Scale { label: size, smallest: least }) {
        result is some(found) and found.size >= size
      }
    }
  }

  smallest = sizes[sizes.size - 1]
  for size in sizes {
    if best_way(groups, frame, Scale { label: size, smallest }) is some(way) {
      return Fit { size, way }
    }
  }

  none
}
