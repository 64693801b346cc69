// Only a level band exceeds the capacity, and a capacity that no band exceeds changes nothing.

part of bands

// True if sorted centers that are in one band, with too many from one to the other, are equal.
spec fn long_runs_are_level(bands: Bands, sorted: [Position], capacity: Int) -> Bool {
  every last in 0..sorted.size {
    every first in 0..last {
      if last - first >= capacity and sorted[first] < sorted[last] {
        bands.index_of(sorted[first]) != bands.index_of(sorted[last])
      }
    }
  }
}

proof fn borders_end_long_runs(bands: Bands, sorted: [Position], allowance: Allowance) {
  require sorted.is_sorted(), sorted.first() == bands.origin
  require divide_overflows(bands.borders, offsets_from(bands.origin, sorted), allowance)

  claim long_runs_are_level(bands, sorted, allowance.capacity)
}

proof fn band_keeps_capacity(bands: Bands, sorted: [Position], capacity: Int, band: Int) {
  require sorted.is_sorted(), capacity >= 1, long_runs_are_level(bands, sorted, capacity)

  claim bands.size_of(band, sorted) <= capacity or bands.is_level(band, sorted)

  first = sorted.find_where(center => bands.index_of(center) == band) else return
  last = sorted.find_last_where(center => bands.index_of(center) == band) else return
  count_is_within_span(sorted, first, last, center => bands.index_of(center) == band)
}

proof fn fullness_ignores_order(
  bands: Bands,
  centers: [Position],
  shuffled: [Position],
  band: Int,
) {
  require is_permutation(shuffled, centers)

  claim bands.size_of(band, shuffled) == bands.size_of(band, centers)
  claim if bands.is_level(band, shuffled) { bands.is_level(band, centers) }
}

pub proof fn ignores_ample_capacity(centers: [Position], allowance: Allowance) {
  require centers.size <= Size.max_items()

  spec uncapped = Allowance { spread: allowance.spread }
  spec bands = Bands.new(centers, uncapped)

  require every band in 0..bands.count { bands.size_of(band, centers) <= allowance.capacity }

  claim identical(Bands.new(centers, allowance), bands)

  if centers.size > 0 {
    sorted = centers.sorted()
    offsets = offsets_from(sorted[0], sorted)
    prove identical(bands.borders, find_borders(offsets, uncapped))
    cuts = gaps.choose_cuts(offsets, uncapped)

    small_bands_leave_room(bands, sorted, cuts, allowance.capacity)
    gaps.cuts_ignore_ample_capacity(offsets, cuts, allowance)
    gaps.cuts_are_unique(offsets, allowance, cuts, gaps.choose_cuts(offsets, allowance))
  }
}

proof fn small_bands_leave_room(bands: Bands, sorted: [Position], cuts: [Bool], capacity: Int) {
  require sorted.is_sorted(), sorted.first() == bands.origin
  require cuts.size == sorted.size - 1
  require match_cuts(bands.borders, offsets_from(bands.origin, sorted), cuts)
  require every band in 0..=bands.borders.size { bands.size_of(band, sorted) <= capacity }

  claim gaps.leave_room(cuts, capacity)

  prove every last in 0..=cuts.size {
    every first in 0..last {
      if (every gap in first..last { not cuts[gap] }) { last - first < capacity }
    }
  } by {
    uncut_stretch_is_counted(bands, sorted, cuts, first, last)
  }
}

proof fn uncut_stretch_is_counted(
  bands: Bands,
  sorted: [Position],
  cuts: [Bool],
  first: Int,
  last: Int,
) {
  require sorted.is_sorted(), sorted.first() == bands.origin
  require cuts.size == sorted.size - 1
  require match_cuts(bands.borders, offsets_from(bands.origin, sorted), cuts)
  require 0 <= first <= last < sorted.size, every gap in first..last { not cuts[gap] }

  claim bands.size_of(bands.index_of(sorted[first]), sorted) > last - first

  band = bands.index_of(sorted[first])
  run_is_counted(sorted, first, last, center => bands.index_of(center) == band)
}
