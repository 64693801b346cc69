// What holds of any bands, in the forms that the proofs about rows and columns need.

part of bands

proof fn cuts_make_borders(offsets: [Distance], cuts: [Bool], borders: [Border]) {
  require offsets.is_sorted(), cuts.size == max(offsets.size - 1, 0), are_in_order(borders)
  require every gap, is_cut in cuts {
    if is_cut {
      any border in borders {
        border.before == offsets[gap] and border.after == offsets[gap + 1]
      }
    }
  }

  claim every last in 0..offsets.size {
    every first in 0..last {
      if (any gap in first..last { cuts[gap] }) {
        any border in borders { offsets[first] < border.after <= offsets[last] }
      }
    }
  }
}

proof fn cut_divides_bands(
  bands: Bands,
  offsets: [Distance],
  cuts: [Bool],
  gap: Int,
  a: Position,
  b: Position,
) {
  require offsets.is_sorted(), cuts.size == offsets.size - 1, 0 <= gap < cuts.size
  require match_cuts(bands.borders, offsets, cuts)
  require a == bands.origin + offsets[gap], b == bands.origin + offsets[gap + 1]

  claim cuts[gap] == (bands.index_of(a) != bands.index_of(b))
}

proof fn band_has_center(bands: Bands, centers: [Position], band: Int) {
  require bands.has_borders_between(centers), 0 <= band <= bands.borders.size
  require any center in centers { bands.index_of(center) == 0 }

  claim any center in centers { bands.index_of(center) == band }
}

pub proof fn keeps_order(bands: Bands, a: Position, b: Position) {
  claim if a <= b { bands.index_of(a) <= bands.index_of(b) }
}

pub proof fn overrun_is_exact(
  bands: Bands,
  centers: [Position],
  from: i128,
  own: Position,
  to: i128,
) {
  require bands.has_borders_between(centers), centers.has(own), from <= own <= to

  claim bands.is_overrun(bands.index_of(own), from, to) == any other in centers {
    bands.index_of(other) != bands.index_of(own) and from < other < to
  }
}

pub proof fn ignores_order(centers: [Position], shuffled: [Position], allowance: Allowance) {
  require is_permutation(shuffled, centers), centers.size <= Size.max_items()

  claim identical(Bands.new(shuffled, allowance), Bands.new(centers, allowance))

  prove identical(shuffled.sorted(), centers.sorted())
}

pub spec fn Bands.is_shifted_to(self, moved: Bands, shift: Int) -> Bool {
  identical(moved.borders, @borders) and moved.end == @end and moved.origin == @origin + shift
}

// `Bands.new` isn't proved to return, and the steps need both calls to. They may suppose so because
// the one claim always makes both. With more claims here, an importer's proof got stuck.
pub proof fn follows_shift(
  centers: [Position],
  moved: [Position],
  shift: i128,
  allowance: Allowance,
) {
  require moved.size == centers.size, every at, center in centers { moved[at] == center + shift }
  require 0 < centers.size <= Size.max_items()

  claim Bands.new(centers, allowance).is_shifted_to(Bands.new(moved, allowance), shift)

  sorting_follows_shift(centers, moved, shift)
  sorted = centers.sorted()
  sorted_moved = moved.sorted()
  prove identical(
    sorted_moved.map(center => Distance(center - sorted_moved[0])),
    sorted.map(center => Distance(center - sorted[0])),
  )
  prove identical(Bands.new(moved, allowance).borders, Bands.new(centers, allowance).borders)
  prove Bands.new(moved, allowance).origin == Bands.new(centers, allowance).origin + shift
}

proof fn sorting_follows_shift(centers: [Position], moved: [Position], shift: i128) {
  require moved.size == centers.size, every at, center in centers { moved[at] == center + shift }
  require centers.size <= Size.max_items()

  claim every at in 0..centers.size { moved.sorted()[at] == centers.sorted()[at] + shift }

  left = moved.sorted().map(center => center + 0)
  right = centers.sorted().map(center => center + shift)
  permutation_sorted(left, right, (a, b) => a < b)
}

// True if no center outside `low..=high` comes within the margin of it.
pub spec fn stands_apart(centers: [Position], low: Int, high: Int, margin: Int) -> Bool {
  every center in centers {
    low <= center <= high or center < low - margin or center > high + margin
  }
}

pub spec fn count_within(places: [i128], low: Int, high: Int) -> Int {
  places.count(place => low <= place <= high)
}

// A group that fits the allowance isn't split at a gap that's within the clear margin around it.
pub proof fn keeps_group(
  centers: [Position],
  allowance: Allowance,
  low: Position,
  high: Position,
  margin: Distance,
  a: Position,
  b: Position,
) {
  require high - low <= allowance.spread, stands_apart(centers, low, high, margin)
  require count_within(centers, low, high) <= allowance.capacity
  require centers.has(a), centers.has(b), low <= a <= b <= high, b - a <= margin

  claim Bands.new(centers, allowance).index_of(a) == Bands.new(centers, allowance).index_of(b)

  bands = Bands.new(centers, allowance)
  sorted = centers.sorted()
  origin = sorted[0]
  offsets = sorted.map(center => Distance(center - origin))
  prove bands.origin == origin and identical(bands.borders, find_borders(offsets, allowance))
  prove every border in bands.borders { is_deserved(border, offsets, allowance) }
  prove count_within(offsets, low - origin, high - origin) <= allowance.capacity
  prove every offset in offsets {
    low <= offset + origin <= high
      or offset + origin < low - margin
      or offset + origin > high + margin
  }

  if bands.index_of(a) < bands.index_of(b) {
    border = bands.borders[bands.index_of(a)]

    prove every gap in 0..offsets.size - 1 {
      if border.before == offsets[gap] and border.after == offsets[gap + 1] {
        not gaps.deserves_cut(offsets, allowance, gap)
      }
    } by {
      spares_group(offsets, allowance, low - origin, high - origin, margin, gap)
    }
  }
}

proof fn spares_group(
  offsets: [Distance],
  allowance: Allowance,
  low: Int,
  high: Int,
  margin: Int,
  gap: Int,
) {
  require offsets.is_sorted(), high - low <= allowance.spread, 0 <= gap < offsets.size - 1
  require count_within(offsets, low, high) <= allowance.capacity
  require every offset in offsets {
    low <= offset <= high or offset < low - margin or offset > high + margin
  }

  require low <= offsets[gap] <= offsets[gap + 1] <= high, offsets[gap + 1] - offsets[gap] <= margin

  claim not gaps.deserves_cut(offsets, allowance, gap)

  prove every first in 0..offsets.size {
    every last in 0..offsets.size {
      if gaps.is_widest(offsets, gap, first, last) {
        offsets[last] - offsets[first] <= allowance.spread and last - first < allowance.capacity
      }
    }
  } by {
    stays_in_group(offsets, low, high, margin, first, gap, last)
    run_is_counted(offsets, first, last, offset => low <= offset <= high)
  }
}

proof fn run_is_counted<T: Exact>(values: [T], first: Int, last: Int, passes: fn(T) -> Bool) {
  require 0 <= first <= last < values.size, every at in first..=last { passes(values[at]) }

  claim values.count(passes) > last - first
}

// A stretch whose gaps are within the margin can't step out of the group.
proof fn stays_in_group(
  offsets: [Distance],
  low: Int,
  high: Int,
  margin: Int,
  first: Int,
  inside: Int,
  last: Int,
) {
  require 0 <= first <= inside <= last < offsets.size, low <= offsets[inside] <= high
  require every offset in offsets {
    low <= offset <= high or offset < low - margin or offset > high + margin
  }

  require every gap in first..last { offsets[gap + 1] - offsets[gap] <= margin }
  decreases last - first

  claim low <= offsets[first] and offsets[last] <= high

  if first < inside {
    stays_in_group(offsets, low, high, margin, first + 1, inside, last)
  }

  if inside < last {
    stays_in_group(offsets, low, high, margin, first, inside, last - 1)
  }
}

pub spec fn Bands.least_in(self, band: Size) -> Int { @origin + @start_of(band) }

pub spec fn Bands.greatest_in(self, band: Size) -> Int { @origin + @end_of(band) }

pub proof fn ends_are_exact(bands: Bands, centers: [Position], band: Size) {
  require bands.has_borders_between(centers), bands.has_ends_of(centers), band < bands.count

  claim any center in centers {
    center == bands.least_in(band) and bands.index_of(center) == band
  }

  claim any center in centers {
    center == bands.greatest_in(band) and bands.index_of(center) == band
  }

  claim every center in centers {
    if bands.index_of(center) == band { bands.least_in(band) <= center <= bands.greatest_in(band) }
  }
}

// True if sorted centers that are in one band, with too many from one to the other, are equal.
spec fn long_runs_are_level(bands: Bands, sorted: [Position], capacity: Int) -> Bool {
  every last in 0..sorted.size {
    every first in 0..last {
      if last - first >= capacity and sorted[first] < sorted[last] {
        bands.index_of(sorted[first]) != bands.index_of(sorted[last])
      }
    }
  }
}

proof fn borders_end_long_runs(
  bands: Bands,
  sorted: [Position],
  offsets: [Distance],
  allowance: Allowance,
) {
  require are_offsets(offsets, sorted, bands.origin)
  require divide_overflows(bands.borders, offsets, allowance)

  claim long_runs_are_level(bands, sorted, allowance.capacity)
}

proof fn band_keeps_capacity(bands: Bands, sorted: [Position], capacity: Int, band: Int) {
  require sorted.is_sorted(), capacity >= 1, long_runs_are_level(bands, sorted, capacity)

  claim bands.size_of(band, sorted) <= capacity or bands.is_level(band, sorted)

  first = sorted.find_where(center => bands.index_of(center) == band) else return
  last = sorted.find_last_where(center => bands.index_of(center) == band) else return
  count_is_within_span(sorted, first, last, center => bands.index_of(center) == band)
}

proof fn fullness_ignores_order(
  bands: Bands,
  centers: [Position],
  shuffled: [Position],
  band: Int,
) {
  require is_permutation(shuffled, centers)

  claim bands.size_of(band, shuffled) == bands.size_of(band, centers)
  claim if bands.is_level(band, shuffled) { bands.is_level(band, centers) }
}

spec fn are_offsets(offsets: [Distance], sorted: [Position], origin: Int) -> Bool {
  offsets.size == sorted.size and every at, center in sorted { center == origin + offsets[at] }
}

proof fn count_is_within_span<T: Exact>(values: [T], first: Int, last: Int, passes: fn(T) -> Bool) {
  require 0 <= first <= last < values.size
  require every at, value in values {
    if passes(value) { first <= at <= last }
  }

  claim values.count(passes) <= last - first + 1

  prove identical(values, values[..first] + values[first..last + 1] + values[last + 1..])

  count_join(values[..first], values[first..last + 1], passes)
  count_join(values[..first] + values[first..last + 1], values[last + 1..], passes)
}

pub proof fn ignores_ample_capacity(centers: [Position], allowance: Allowance) {
  require centers.size <= Size.max_items()

  spec uncapped = Allowance { spread: allowance.spread }
  spec bands = Bands.new(centers, uncapped)

  require every band in 0..bands.count { bands.size_of(band, centers) <= allowance.capacity }

  claim identical(Bands.new(centers, allowance), bands)

  if centers.size > 0 {
    sorted = centers.sorted()
    offsets = sorted.map(center => Distance(center - sorted[0]))
    prove identical(bands.borders, find_borders(offsets, uncapped))
    prove identical(Bands.new(centers, allowance).borders, find_borders(offsets, allowance))
    cuts = gaps.choose_cuts(offsets, uncapped)
    prove every band in 0..=bands.borders.size { bands.size_of(band, sorted) <= allowance.capacity }

    small_bands_leave_room(bands, sorted, offsets, cuts, allowance.capacity)
    gaps.cuts_ignore_ample_capacity(offsets, cuts, allowance)
    gaps.cuts_are_unique(offsets, allowance, cuts, gaps.choose_cuts(offsets, allowance))
  }
}

proof fn small_bands_leave_room(
  bands: Bands,
  sorted: [Position],
  offsets: [Distance],
  cuts: [Bool],
  capacity: Int,
) {
  require offsets.is_sorted(), are_offsets(offsets, sorted, bands.origin)
  require cuts.size == offsets.size - 1, match_cuts(bands.borders, offsets, cuts)
  require every band in 0..=bands.borders.size { bands.size_of(band, sorted) <= capacity }

  claim gaps.leave_room(cuts, capacity)

  prove every last in 0..=cuts.size {
    every first in 0..last {
      if (every gap in first..last { not cuts[gap] }) { last - first < capacity }
    }
  } by {
    uncut_stretch_is_counted(bands, sorted, offsets, cuts, first, last)
  }
}

proof fn uncut_stretch_is_counted(
  bands: Bands,
  sorted: [Position],
  offsets: [Distance],
  cuts: [Bool],
  first: Int,
  last: Int,
) {
  require offsets.is_sorted(), are_offsets(offsets, sorted, bands.origin)
  require cuts.size == offsets.size - 1, match_cuts(bands.borders, offsets, cuts)
  require 0 <= first <= last < sorted.size, every gap in first..last { not cuts[gap] }

  claim bands.size_of(bands.index_of(sorted[first]), sorted) > last - first

  band = bands.index_of(sorted[first])
  run_is_counted(sorted, first, last, center => bands.index_of(center) == band)
}
