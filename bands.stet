// Settles the centers along one axis into numbered bands. Rows and columns are both made this way.

import ./gaps { Distance }

// A place on an axis, in half units, so that a center is always a whole number.
pub type Position = i128 where -(1 << 64) <= it < 1 << 64

// The gap between two bands, from the last center of one to the first center of the next.
type Border { before: Distance, after: Distance }

// Borders are measured from the least center, so they can't depend on where the items sit.
pub type Bands { origin: Position, borders: List<Border>, pub readonly count: Size }

// The centers may be in any order, and may repeat.
pub fn Bands.new(centers: [Position], limit: Distance) -> Bands {
  sorted = centers.sorted()
  origin = sorted.first() else return Bands { origin: 0, borders: [], count: 0 }
  borders = find_borders(sorted.map(center => Distance(center - origin)), limit)
  Bands { origin, borders, count: borders.size + 1 }
}

fn find_borders(offsets: [Distance], limit: Distance) -> List<Border> {
  var borders = List<Border>()
  for gap, is_cut in gaps.choose_cuts(offsets, limit) {
    if is_cut {
      borders.push(Border { before: offsets[gap], after: offsets[gap + 1] })
    }
  }

  borders
}

// Returns the band of one of the centers that these bands were made from.
pub fn Bands.index_of(self, center: Position) -> Size {
  @borders.partition_point(border => @origin + border.after <= center)
}

// True if `from..to` reaches past a center of some band other than this one. Ending on it isn't
// enough.
pub fn Bands.is_overrun(self, band: Size, from: Position, to: Position) -> Bool {
  require band <= @borders.size

  (band > 0 and from < @origin + @borders[band - 1].before)
    or (band < @borders.size and to > @origin + @borders[band].after)
}
