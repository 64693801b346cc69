// Settles the centers along one axis into numbered bands. Rows and columns are both made this way.

part proofs/bands/borders, proofs/bands/ends, proofs/bands/moves, proofs/bands/groups
part proofs/bands/capacity, proofs/bands/counting

import ./gaps { Allowance, Distance }

// A place on an axis, in steps so small that a straightened center is always a whole number.
pub type Position = i128 where -(1 << 75) <= it < 1 << 75

// The gap between two bands, from the last center of one to the first center of the next.
type Border { before: Distance, after: Distance }

// Borders are measured from the least center, so they can't depend on where the items sit. So is
// `end`, which is the greatest center.
pub type Bands { origin: Position, borders: List<Border>, end: Distance, pub readonly count: Size }
  claim are_in_order(@borders)

spec fn are_in_order(borders: [Border]) -> Bool {
  every at, border in borders {
    border.before < border.after
      and every earlier in 0..at { borders[earlier].after <= border.before }
  }
}

// The centers may be in any order, and may repeat.
pub fn Bands.new(centers: [Position], allowance: Allowance) -> Bands {
  claim never panics
  claim terminates

  // Each center has a band, and each band has a center.
  claim every center in centers { result.index_of(center) < result.count }
  claim every band in 0..result.count {
    any center in centers { result.index_of(center) == band }
  }

  claim every a in centers {
    every b in centers {
      if result.index_of(a) == result.index_of(b) { a - b <= allowance.spread }
    }
  }

  claim every band in 0..result.count {
    result.size_of(band, centers) <= allowance.capacity or result.is_level(band, centers)
  }

  claim result.has_borders_between(centers)
  claim result.has_ends_of(centers)

  sorted = centers.sorted()
  origin = sorted.first() else return Bands { origin: 0, borders: [], end: 0, count: 0 }
  offsets = sorted.map(center => Distance(center - origin))
  borders = find_borders(offsets, allowance)
  end = Distance(sorted[sorted.size - 1] - origin)
  bands = Bands { origin, borders, end, count: borders.size + 1 }
  prove identical(offsets, offsets_from(origin, sorted))
  prove every a in sorted {
    every b in sorted {
      if bands.index_of(a) == bands.index_of(b) { a - b <= allowance.spread }
    }
  }

  prove bands.has_borders_between(centers)
  prove every band in 0..bands.count {
    any center in centers { bands.index_of(center) == band }
  } by {
    prove centers.has(origin) and bands.index_of(origin) == 0
    band_has_center(bands, centers, band)
  }

  prove every band in 0..bands.count {
    bands.size_of(band, centers) <= allowance.capacity or bands.is_level(band, centers)
  } by {
    borders_end_long_runs(bands, sorted, allowance)
    band_keeps_capacity(bands, sorted, allowance.capacity, band)
    fullness_ignores_order(bands, centers, sorted, band)
  }

  bands
}

// True if each border runs from one of the centers to the next.
pub spec fn Bands.has_borders_between(self, centers: [Position]) -> Bool {
  every border in @borders {
    (any center in centers { center == @origin + border.before })
      and (any center in centers { center == @origin + border.after })
      and every center in centers { not (border.before < center - @origin < border.after) }
  }
}

// True if the bands run from the least center to the greatest, and are all counted.
pub spec fn Bands.has_ends_of(self, centers: [Position]) -> Bool {
  if centers.is_empty() { return @count == 0 }
  @count == @borders.size + 1
    and centers.has(@origin)
    and (any center in centers { center == @origin + @end })
    and every center in centers { 0 <= center - @origin <= @end }
}

pub spec fn Bands.size_of(self, band: Int, centers: [Position]) -> Int {
  centers.count(center => @index_of(center) == band)
}

pub spec fn Bands.is_level(self, band: Int, centers: [Position]) -> Bool {
  every a in centers {
    every b in centers {
      if @index_of(a) == band and @index_of(b) == band { a == b }
    }
  }
}

fn find_borders(offsets: [Distance], allowance: Allowance) -> List<Border> {
  require offsets.is_sorted()

  claim are_in_order(result)
  claim every border in result { is_deserved(border, offsets, allowance) }
  claim every a in offsets {
    every b in offsets {
      if b - a > allowance.spread {
        any border in result { a < border.after <= b }
      }
    }
  }

  claim divide_overflows(result, offsets, allowance)
  claim gaps.choose_cuts(offsets, allowance) returns _
  claim match_cuts(result, offsets, gaps.choose_cuts(offsets, allowance))

  cuts = gaps.choose_cuts(offsets, allowance)
  borders = borders_at(offsets, cuts)

  // A cut between two offsets has become a border between them.
  proof cuts_make_borders(offsets, cuts, borders)
  borders
}

fn borders_at(offsets: [Distance], cuts: [Bool]) -> List<Border> {
  require cuts.size == max(offsets.size - 1, 0)

  spec cuts_ascend = offsets.is_sorted() and every gap, is_cut in cuts {
    if is_cut { offsets[gap] < offsets[gap + 1] }
  }

  claim if cuts_ascend { are_in_order(result) }
  claim match_cuts(result, offsets, cuts)

  var borders = List<Border>()
  for gap, is_cut in cuts {
    invariant if cuts_ascend {
      every border in borders { border.after <= offsets[gap] }
    }

    // The borders so far are those of the cuts so far.
    invariant match_cuts(borders, offsets, cuts[..gap])

    if is_cut {
      borders.push(Border { before: offsets[gap], after: offsets[gap + 1] })
    }
  }

  borders
}

// True if each stretch that overflows has a border inside it.
spec fn divide_overflows(borders: [Border], offsets: [Distance], allowance: Allowance) -> Bool {
  opaque
  every last in 0..offsets.size {
    every first in 0..last {
      if gaps.overflows(offsets, allowance, first, last) {
        any border in borders { offsets[first] < border.after <= offsets[last] }
      }
    }
  }
}

// True if each cut has a border, and each border is at a cut.
spec fn match_cuts(borders: [Border], offsets: [Distance], cuts: [Bool]) -> Bool {
  opaque
  (every gap, is_cut in cuts {
    if is_cut {
      any border in borders { spans(border, offsets, gap) }
    }
  })
    and every border in borders {
      any gap, is_cut in cuts { is_cut and spans(border, offsets, gap) }
    }
}

spec fn spans(border: Border, offsets: [Distance], gap: Int) -> Bool {
  0 <= gap < offsets.size - 1 and border.before == offsets[gap] and border.after == offsets[gap + 1]
}

spec fn is_deserved(border: Border, offsets: [Distance], allowance: Allowance) -> Bool {
  any gap in 0..offsets.size - 1 {
    border.before == offsets[gap]
      and border.after == offsets[gap + 1]
      and gaps.deserves_cut(offsets, allowance, gap)
  }
}

// Returns the band of one of the centers that these bands were made from.
pub fn Bands.index_of(self, center: Position) -> Size {
  claim result <= @borders.size
  claim every at, border in @borders { (at < result) == (@origin + border.after <= center) }

  @borders.partition_point(border => @origin + border.after <= center)
}

// Adds up how far each band runs, from its least center to its greatest.
pub fn Bands.total_spread(self) -> i128 {
  claim result == range_list(0, @count).sum(band => @spread_of(band))

  var total: i128 = 0
  for band in 0..@count {
    invariant -band * (1 << 76) <= total <= band * (1 << 76)

    total += @spread_of(band)
  }

  total
}

pub fn Bands.spread_of(self, band: Size) -> i128 { @end_of(band) - @start_of(band) }

fn Bands.start_of(self, band: Size) -> i128 { @borders.get(band - 1)?.after else 0 }

fn Bands.end_of(self, band: Size) -> i128 { @borders.get(band)?.before else @end }

// True if `from..to` reaches past a center of some other band. Ending on one isn't enough.
pub fn Bands.is_overrun(self, band: Size, from: i128, to: i128) -> Bool {
  require band <= @borders.size

  (band > 0 and from < @origin + @borders[band - 1].before)
    or (band < @borders.size and to > @origin + @borders[band].after)
}

// How far each center is from the origin.
spec fn offsets_from(origin: Position, centers: [Position]) -> List<Distance> {
  require every center in centers { origin <= center }

  claim result.size == centers.size
    and every at, center in centers { center == origin + result[at] }

  centers.map(center => Distance(center - origin))
}

// Neighboring centers are in different bands exactly where `choose_cuts` cuts between them.
pub proof fn split_at_cuts(centers: [Position], allowance: Allowance, gap: Size) {
  require gap + 1 < centers.size

  spec bands = Bands.new(centers, allowance)
  spec sorted = centers.sorted()
  spec offsets = offsets_from(sorted[0], sorted)
  spec cuts = gaps.choose_cuts(offsets, allowance)

  claim cuts[gap] == (bands.index_of(sorted[gap]) != bands.index_of(sorted[gap + 1]))

  cut_divides_bands(bands, offsets, cuts, gap, sorted[gap], sorted[gap + 1])
}
