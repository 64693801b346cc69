// The steps from what's known of bands to what's claimed of rows.

part of ragged

proof fn none_is_lost<T: Ordered + Copy>(
  found: [List<RowEntry<T>>],
  items: [Item<T>],
  axis: Bands,
  tilt: Tilt,
) {
  require are_rows(found, items, axis, tilt)
  require every item in items { axis.index_of(item.center_y(tilt)) < found.size }

  claim is_permutation(found.flat_map(row => items_of(row)), items)

  first_rows_hold_first_bands(found, items, axis, tilt)
}

proof fn first_rows_hold_first_bands<T: Ordered + Copy>(
  found: [List<RowEntry<T>>],
  items: [Item<T>],
  axis: Bands,
  tilt: Tilt,
) {
  require are_rows(found, items, axis, tilt)
  decreases found.size

  claim is_permutation(
    found.flat_map(row => items_of(row)),
    items.filter(item => axis.index_of(item.center_y(tilt)) < found.size),
  )

  if found.size > 0 {
    last = found.size - 1
    first_rows_hold_first_bands(found[..last], items, axis, tilt)
  }
}

spec fn follow_bands<T: Copy>(found: [List<RowEntry<T>>], axis: Bands, tilt: Tilt) -> Bool {
  every number, row in found {
    every entry in row { axis.index_of(entry.item.center_y(tilt)) == number }
  }
}

spec fn come_from<T: Copy>(found: [List<RowEntry<T>>], items: [Item<T>]) -> Bool {
  every row in found {
    every entry in row {
      any item in items { identical(item, entry.item) }
    }
  }
}

spec fn hold_all<T: Copy>(
  found: [List<RowEntry<T>>],
  items: [Item<T>],
  axis: Bands,
  tilt: Tilt,
) -> Bool {
  every item in items {
    axis.index_of(item.center_y(tilt)) < found.size
      and any entry in found[axis.index_of(item.center_y(tilt))] { identical(item, entry.item) }
  }
}

proof fn rows_follow_bands<T: Ordered + Copy>(
  found: [List<RowEntry<T>>],
  items: [Item<T>],
  axis: Bands,
  tilt: Tilt,
) {
  require are_rows(found, items, axis, tilt)
  require every item in items { axis.index_of(item.center_y(tilt)) < found.size }

  claim follow_bands(found, axis, tilt)
  claim come_from(found, items)
  claim hold_all(found, items, axis, tilt)
  claim every row in found { reads_left_to_right(row, tilt) } by { order_goes_right(row, tilt) }
}

proof fn order_goes_right<T: Ordered + Copy>(row: [RowEntry<T>], tilt: Tilt) {
  require is_in_order(items_of(row), tilt)

  claim reads_left_to_right(row, tilt)

  // Without this step the proof takes a long search, which importers would have to repeat.
  prove every right in 0..row.size {
    every left in 0..right {
      straight_x(row[left].item, tilt) <= straight_x(row[right].item, tilt)
    }
  }
}

proof fn row_follows_band<T: Ordered + Copy>(
  row: [RowEntry<T>],
  items: [Item<T>],
  axis: Bands,
  number: Int,
  tilt: Tilt,
) {
  require is_row(row, items, axis, number, tilt)

  claim every entry in row {
    axis.index_of(entry.item.center_y(tilt)) == number
      and any item in items { identical(item, entry.item) }
  }

  claim every item in items {
    if axis.index_of(item.center_y(tilt)) == number {
      any entry in row { identical(item, entry.item) }
    }
  }

  claim reads_left_to_right(row, tilt) by { order_goes_right(row, tilt) }
}

proof fn rows_are_filled<T: Ordered + Copy>(
  found: [List<RowEntry<T>>],
  items: [Item<T>],
  axis: Bands,
  tilt: Tilt,
) {
  require hold_all(found, items, axis, tilt)
  require every number in 0..found.size {
    any item in items { axis.index_of(item.center_y(tilt)) == number }
  }

  claim every row in found { not row.is_empty() }
}

proof fn rows_fit<T: Ordered + Copy>(
  found: [List<RowEntry<T>>],
  items: [Item<T>],
  axis: Bands,
  tolerance: Int,
  tilt: Tilt,
) {
  require follow_bands(found, axis, tilt), come_from(found, items)
  require every a in items {
    every b in items {
      if axis.index_of(a.center_y(tilt)) == axis.index_of(b.center_y(tilt)) {
        straight_y(a, tilt) - straight_y(b, tilt) <= in_steps(tolerance)
      }
    }
  }

  claim every row in found { fits_tolerance(row, tolerance, tilt) }
}

proof fn rows_descend<T: Ordered + Copy>(found: [List<RowEntry<T>>], axis: Bands, tilt: Tilt) {
  require follow_bands(found, axis, tilt)

  claim read_top_to_bottom(found, tilt)
}

proof fn ties_are_broken<T: Ordered + Copy>(
  found: [List<RowEntry<T>>],
  items: [Item<T>],
  axis: Bands,
  tilt: Tilt,
) {
  require are_rows(found, items, axis, tilt)

  claim every row in found { breaks_ties(row, tilt) } by { row_breaks_ties(row, tilt) }
}

proof fn row_breaks_ties<T: Ordered + Copy>(row: [RowEntry<T>], tilt: Tilt) {
  require is_in_order(items_of(row), tilt)

  claim breaks_ties(row, tilt)

  prove every right in 0..row.size {
    every left in 0..right { breaks_tie(row[left].item, row[right].item, tilt) }
  } by {
    pair_breaks_tie(row[left].item, row[right].item, tilt)
  }
}

proof fn pair_breaks_tie<T: Ordered + Copy>(a: Item<T>, b: Item<T>, tilt: Tilt) {
  require not reads_before(b, a, tilt)

  claim breaks_tie(a, b, tilt)

  // The code compares the heights that were given, and the rule is about the straightened ones.
  if straight_x(a, tilt) == straight_x(b, tilt) {
    lower_stays_lower(
      b.x.twice_center() - a.x.twice_center(),
      b.y.twice_center() - a.y.twice_center(),
      tilt,
    )
  }
}

// A move that's vertical once it's straightened still goes down if it did before.
proof fn lower_stays_lower(dx: Int, dy: Int, tilt: Int) {
  require steps_per_half_unit * dx + tilt * dy == 0

  claim if dy == 0 { dx == 0 }
  claim if dy > 0 { steps_per_half_unit * dy - tilt * dx > 0 }
}

proof fn flags_are_exact<T: Ordered + Copy>(
  found: [List<RowEntry<T>>],
  items: [Item<T>],
  axis: Bands,
  tilt: Tilt,
) {
  require follow_bands(found, axis, tilt),
    come_from(found, items),
    hold_all(found, items, axis, tilt)
  require every row in found {
    every entry in row {
      entry.straddles_rows == straddles(entry.item.center_y(tilt), entry.item.y, axis)
    }
  }

  require axis.has_borders_between(centers_y(items, tilt))

  claim every number, row in found {
    every entry in row {
      entry.straddles_rows == reaches_another_row(entry, number, found, tilt)
    }
  } by {
    straddling_is_exact(entry.item.center_y(tilt), entry.item.y, centers_y(items, tilt), axis)
  }
}

proof fn straddling_is_exact(center: Position, extent: Extent, centers: [Position], axis: Bands) {
  require axis.has_borders_between(centers), centers.has(center)

  claim straddles(center, extent, axis) == any other in centers {
    axis.index_of(other) != axis.index_of(center) and reaches_past(extent, other - center)
  }

  // Only the nearest center of each neighboring band has to be looked at.
  bands.overrun_is_exact(axis, centers, center - extent.reach(), center, center + extent.reach())
}
