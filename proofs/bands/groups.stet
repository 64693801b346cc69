// A group of centers that stands apart from the others stays in one band.

part of bands

// True if no center outside `low..=high` comes within the margin of it.
pub spec fn stands_apart(centers: [Position], low: Int, high: Int, margin: Int) -> Bool {
  every center in centers {
    low <= center <= high or center < low - margin or center > high + margin
  }
}

pub spec fn count_within(places: [i128], low: Int, high: Int) -> Int {
  places.count(place => low <= place <= high)
}

// A group that fits the allowance isn't split at a gap that's within the clear margin around it.
pub proof fn keeps_group(
  centers: [Position],
  allowance: Allowance,
  low: Position,
  high: Position,
  margin: Distance,
  a: Position,
  b: Position,
) {
  require high - low <= allowance.spread, stands_apart(centers, low, high, margin)
  require count_within(centers, low, high) <= allowance.capacity
  require centers.has(a), centers.has(b), low <= a <= b <= high, b - a <= margin

  claim Bands.new(centers, allowance).index_of(a) == Bands.new(centers, allowance).index_of(b)

  bands = Bands.new(centers, allowance)
  sorted = centers.sorted()
  origin = sorted[0]
  offsets = offsets_from(origin, sorted)
  prove bands.origin == origin and identical(bands.borders, find_borders(offsets, allowance))
  prove count_within(offsets, low - origin, high - origin) <= allowance.capacity
  offsets_stand_apart(sorted, origin, low, high, margin)
  if bands.index_of(a) < bands.index_of(b) {
    border = bands.borders[bands.index_of(a)]

    prove every gap in 0..offsets.size - 1 {
      if border.before == offsets[gap] and border.after == offsets[gap + 1] {
        not gaps.deserves_cut(offsets, allowance, gap)
      }
    } by {
      spares_group(offsets, allowance, low - origin, high - origin, margin, gap)
    }
  }
}

proof fn offsets_stand_apart(
  centers: [Position],
  origin: Position,
  low: Int,
  high: Int,
  margin: Int,
) {
  require every center in centers { origin <= center }, stands_apart(centers, low, high, margin)

  claim every offset in offsets_from(origin, centers) {
    low <= offset + origin <= high
      or offset + origin < low - margin
      or offset + origin > high + margin
  }
}

proof fn spares_group(
  offsets: [Distance],
  allowance: Allowance,
  low: Int,
  high: Int,
  margin: Int,
  gap: Int,
) {
  require offsets.is_sorted(), high - low <= allowance.spread, 0 <= gap < offsets.size - 1
  require count_within(offsets, low, high) <= allowance.capacity
  require every offset in offsets {
    low <= offset <= high or offset < low - margin or offset > high + margin
  }

  require low <= offsets[gap] <= offsets[gap + 1] <= high, offsets[gap + 1] - offsets[gap] <= margin

  claim not gaps.deserves_cut(offsets, allowance, gap)

  prove every first in 0..offsets.size {
    every last in 0..offsets.size {
      if gaps.is_widest(offsets, gap, first, last) {
        offsets[last] - offsets[first] <= allowance.spread and last - first < allowance.capacity
      }
    }
  } by {
    stays_in_group(offsets, low, high, margin, first, gap, last)
    run_is_counted(offsets, first, last, offset => low <= offset <= high)
  }
}

// A stretch whose gaps are within the margin can't step out of the group.
proof fn stays_in_group(
  offsets: [Distance],
  low: Int,
  high: Int,
  margin: Int,
  first: Int,
  inside: Int,
  last: Int,
) {
  require 0 <= first <= inside <= last < offsets.size, low <= offsets[inside] <= high
  require every offset in offsets {
    low <= offset <= high or offset < low - margin or offset > high + margin
  }

  require every gap in first..last { offsets[gap + 1] - offsets[gap] <= margin }
  decreases last - first

  claim low <= offsets[first] and offsets[last] <= high

  if first < inside {
    stays_in_group(offsets, low, high, margin, first + 1, inside, last)
  }

  if inside < last {
    stays_in_group(offsets, low, high, margin, first, inside, last - 1)
  }
}
