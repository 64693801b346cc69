// How cuts become borders, and what the borders then say about each center.

part of bands

proof fn cuts_make_borders(offsets: [Distance], cuts: [Bool], borders: [Border]) {
  require offsets.is_sorted(), cuts.size == max(offsets.size - 1, 0), are_in_order(borders)
  require every gap, is_cut in cuts {
    if is_cut {
      any border in borders {
        border.before == offsets[gap] and border.after == offsets[gap + 1]
      }
    }
  }

  claim every last in 0..offsets.size {
    every first in 0..last {
      if (any gap in first..last { cuts[gap] }) {
        any border in borders { offsets[first] < border.after <= offsets[last] }
      }
    }
  }
}

proof fn cut_divides_bands(
  bands: Bands,
  offsets: [Distance],
  cuts: [Bool],
  gap: Int,
  a: Position,
  b: Position,
) {
  require offsets.is_sorted(), cuts.size == offsets.size - 1, 0 <= gap < cuts.size
  require match_cuts(bands.borders, offsets, cuts)
  require a == bands.origin + offsets[gap], b == bands.origin + offsets[gap + 1]

  claim cuts[gap] == (bands.index_of(a) != bands.index_of(b))
}

proof fn band_has_center(bands: Bands, centers: [Position], band: Int) {
  require bands.has_borders_between(centers), 0 <= band <= bands.borders.size
  require any center in centers { bands.index_of(center) == 0 }

  claim any center in centers { bands.index_of(center) == band }
}

pub proof fn overrun_is_exact(
  bands: Bands,
  centers: [Position],
  from: i128,
  own: Position,
  to: i128,
) {
  require bands.has_borders_between(centers), centers.has(own), from <= own <= to

  claim bands.is_overrun(bands.index_of(own), from, to) == any other in centers {
    bands.index_of(other) != bands.index_of(own) and from < other < to
  }
}
