// The steps from what's known of bands to what's claimed of rows and grids.

part of ragged

spec fn in_band<T: Copy>(items: [Item<T>], axis: Bands, number: Int) -> List<Item<T>> {
  items.filter(item => axis.index_of(item.y.center()) == number)
}

// True if the row is the items of one band, in reading order and with their flags.
spec fn is_row<T: Ordered + Copy>(
  row: [RowEntry<T>],
  items: [Item<T>],
  axis: Bands,
  number: Int,
) -> Bool {
  is_permutation(items_of(row), in_band(items, axis, number))
    and items_of(row).sorted(reads_before)
    and every entry in row { entry.straddles_rows == straddles(entry.item.y, axis) }
}

// True if the row's items that tie are still in the input's order.
spec fn is_stable<T: Ordered + Copy>(
  row: [RowEntry<T>],
  items: [Item<T>],
  axis: Bands,
  number: Int,
) -> Bool {
  keeps_ties(items_of(row), in_band(items, axis, number), reads_before)
}

spec fn are_rows<T: Ordered + Copy>(
  found: [List<RowEntry<T>>],
  items: [Item<T>],
  axis: Bands,
) -> Bool {
  every number, row in found { is_row(row, items, axis, number) }
}

proof fn none_is_lost<T: Ordered + Copy>(
  found: [List<RowEntry<T>>],
  items: [Item<T>],
  axis: Bands,
) {
  require are_rows(found, items, axis)
  require every item in items { axis.index_of(item.y.center()) < found.size }

  claim is_permutation(found.flat_map(row => items_of(row)), items)

  first_rows_hold_first_bands(found, items, axis)
}

proof fn first_rows_hold_first_bands<T: Ordered + Copy>(
  found: [List<RowEntry<T>>],
  items: [Item<T>],
  axis: Bands,
) {
  require are_rows(found, items, axis)
  decreases found.size

  claim is_permutation(
    found.flat_map(row => items_of(row)),
    items.filter(item => axis.index_of(item.y.center()) < found.size),
  )

  if found.size > 0 {
    last = found.size - 1
    first_rows_hold_first_bands(found[..last], items, axis)
  }
}

spec fn follow_bands<T: Copy>(found: [List<RowEntry<T>>], axis: Bands) -> Bool {
  every number, row in found {
    every entry in row { axis.index_of(entry.item.y.center()) == number }
  }
}

spec fn come_from<T: Copy>(found: [List<RowEntry<T>>], items: [Item<T>]) -> Bool {
  every row in found {
    every entry in row {
      any item in items { identical(item, entry.item) }
    }
  }
}

spec fn hold_all<T: Copy>(found: [List<RowEntry<T>>], items: [Item<T>], axis: Bands) -> Bool {
  every item in items {
    axis.index_of(item.y.center()) < found.size
      and any entry in found[axis.index_of(item.y.center())] { identical(item, entry.item) }
  }
}

proof fn rows_follow_bands<T: Ordered + Copy>(
  found: [List<RowEntry<T>>],
  items: [Item<T>],
  axis: Bands,
) {
  require are_rows(found, items, axis)
  require every item in items { axis.index_of(item.y.center()) < found.size }

  claim follow_bands(found, axis)
  claim come_from(found, items)
  claim hold_all(found, items, axis)
  claim every row in found { reads_left_to_right(row) }
}

proof fn row_follows_band<T: Ordered + Copy>(
  row: [RowEntry<T>],
  items: [Item<T>],
  axis: Bands,
  number: Int,
) {
  require is_row(row, items, axis, number)

  claim every entry in row {
    axis.index_of(entry.item.y.center()) == number
      and any item in items { identical(item, entry.item) }
  }

  claim every item in items {
    if axis.index_of(item.y.center()) == number {
      any entry in row { identical(item, entry.item) }
    }
  }

  claim reads_left_to_right(row)
}

proof fn rows_are_filled<T: Ordered + Copy>(
  found: [List<RowEntry<T>>],
  items: [Item<T>],
  axis: Bands,
) {
  require hold_all(found, items, axis)
  require every number in 0..found.size {
    any item in items { axis.index_of(item.y.center()) == number }
  }

  claim every row in found { not row.is_empty() }
}

proof fn rows_fit<T: Ordered + Copy>(
  found: [List<RowEntry<T>>],
  items: [Item<T>],
  axis: Bands,
  tolerance: Int,
) {
  require follow_bands(found, axis), come_from(found, items)
  require every a in items {
    every b in items {
      if axis.index_of(a.y.center()) == axis.index_of(b.y.center()) {
        twice_center(a.y) - twice_center(b.y) <= 2 * tolerance
      }
    }
  }

  claim every row in found {
    every a in row {
      every b in row {
        twice_center(a.item.y) - twice_center(b.item.y) <= 2 * tolerance
      }
    }
  }
}

proof fn rows_descend<T: Ordered + Copy>(found: [List<RowEntry<T>>], axis: Bands) {
  require follow_bands(found, axis)

  claim every lower in 0..found.size {
    every upper in 0..lower {
      every a in found[upper] {
        every b in found[lower] { twice_center(a.item.y) < twice_center(b.item.y) }
      }
    }
  }
}

proof fn ties_are_broken<T: Ordered + Copy>(
  found: [List<RowEntry<T>>],
  items: [Item<T>],
  axis: Bands,
) {
  require are_rows(found, items, axis)

  claim every row in found { breaks_ties(row) }
}

proof fn flags_are_exact<T: Ordered + Copy>(
  found: [List<RowEntry<T>>],
  items: [Item<T>],
  axis: Bands,
) {
  require follow_bands(found, axis), come_from(found, items), hold_all(found, items, axis)
  require every row in found {
    every entry in row { entry.straddles_rows == straddles(entry.item.y, axis) }
  }

  require axis.has_borders_between(items.map(item => item.y).map(extent => extent.center()))

  claim every number, row in found {
    every entry in row {
      entry.straddles_rows == any other in 0..found.size {
        other != number and found[other].any(b => reaches_past(entry.item.y, b.item.y))
      }
    }
  } by {
    straddling_is_exact(entry.item.y, items.map(item => item.y), axis)
  }
}

proof fn straddling_is_exact(extent: Extent, extents: [Extent], axis: Bands) {
  require axis.has_borders_between(extents.map(other => other.center())), extents.has(extent)

  claim straddles(extent, axis) == any other in extents {
    axis.index_of(other.center()) != axis.index_of(extent.center()) and reaches_past(extent, other)
  }

  // Only the nearest center of each neighboring band has to be looked at.
  bands.overrun_is_exact(
    axis,
    extents.map(other => other.center()),
    2 * extent.start,
    extent.center(),
    2 * extent.end,
  )
}
