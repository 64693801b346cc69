// The steps behind laws/shift.stet.

part of ragged

spec fn agree(
  axis: Bands,
  center: Position,
  moved_axis: Bands,
  moved: Position,
  extent: Extent,
) -> Bool {
  moved_axis.index_of(moved) == axis.index_of(center)
    and straddles(moved, extent, moved_axis) == straddles(center, extent, axis)
}

// How far a shift of the page moves every straightened center, along each axis.
spec fn straight_dx(dx: Int, dy: Int, tilt: Int) -> Int { in_steps(dx) + 2 * tilt * dy }

spec fn straight_dy(dx: Int, dy: Int, tilt: Int) -> Int { in_steps(dy) - 2 * tilt * dx }

proof fn settling_follows_shift(
  centers: [Position],
  moved: [Position],
  shift: Int,
  tolerance: Tolerance,
  capacity: Capacity,
) {
  require moved.size == centers.size, centers.size <= Size.max_items()
  require every at, center in centers { moved[at] == center + shift }

  spec axis = settle(centers, tolerance, capacity)
  spec moved_axis = settle(moved, tolerance, capacity)

  claim moved_axis.count == axis.count
  claim moved_axis.total_spread() == axis.total_spread()
  claim every at, center in centers {
    every extent: Extent { agree(axis, center, moved_axis, moved[at], extent) }
  }

  if centers.size > 0 {
    bands.follows_shift(centers, moved, shift, allowance_of(tolerance, capacity))
  }
}

proof fn row_bands_follow_shift<T: Copy>(
  items: [Item<T>],
  moved: [Item<T>],
  dx: Int,
  dy: Int,
  tolerance: Tolerance,
  tilt: Tilt,
  capacity: Capacity,
) {
  require are_shifted(items, moved, dx, dy), items.size <= Size.max_items()

  spec axis = settle(centers_y(items, tilt), tolerance, capacity)
  spec moved_axis = settle(centers_y(moved, tilt), tolerance, capacity)

  claim moved_axis.count == axis.count
  claim every at, item in items {
    agree(axis, item.center_y(tilt), moved_axis, moved[at].center_y(tilt), item.y)
  }

  shift = straight_dy(dx, dy, tilt)
  settling_follows_shift(centers_y(items, tilt), centers_y(moved, tilt), shift, tolerance, capacity)
}

proof fn column_bands_follow_shift<T: Copy>(
  items: [Item<T>],
  moved: [Item<T>],
  dx: Int,
  dy: Int,
  tolerance: Tolerance,
  tilt: Tilt,
) {
  require are_shifted(items, moved, dx, dy), items.size <= Size.max_items()

  spec axis = settle(centers_x(items, tilt), tolerance)
  spec moved_axis = settle(centers_x(moved, tilt), tolerance)

  claim moved_axis.count == axis.count
  claim every at, item in items {
    agree(axis, item.center_x(tilt), moved_axis, moved[at].center_x(tilt), item.x)
  }

  shift = straight_dx(dx, dy, tilt)
  settling_follows_shift(
    centers_x(items, tilt),
    centers_x(moved, tilt),
    shift,
    tolerance,
    unlimited,
  )
}

// Moves an item, or leaves it alone if that would take it out of Int's range.
spec fn shifted<T: Copy>(item: Item<T>, dx: Int, dy: Int) -> Item<T> {
  if fits(item.x, dx) and fits(item.y, dy) {
    Item {
      value: item.value,
      x: Extent { start: item.x.start + dx, end: item.x.end + dx },
      y: Extent { start: item.y.start + dy, end: item.y.end + dy },
    }
  } else {
    item
  }
}

spec fn fits(extent: Extent, shift: Int) -> Bool {
  Int.min_value() <= extent.start + shift and extent.end + shift <= Int.max_value()
}

proof fn row_follows_shift<T: Ordered + Copy>(
  row: [RowEntry<T>],
  other: [RowEntry<T>],
  items: [Item<T>],
  moved: [Item<T>],
  axis: Bands,
  moved_axis: Bands,
  dx: i128,
  dy: i128,
  number: Int,
  tilt: Tilt,
) {
  require are_shifted(items, moved, dx, dy)
  require every at, item in items {
    agree(axis, item.center_y(tilt), moved_axis, moved[at].center_y(tilt), item.y)
  }

  require is_row(row, items, axis, number, tilt), is_row(other, moved, moved_axis, number, tilt)
  require is_stable(row, items, axis, number, tilt),
    is_stable(other, moved, moved_axis, number, tilt)

  claim is_shifted_row(row, other, dx, dy)

  prove every at, item in items { identical(moved[at], shifted(item, dx, dy)) }

  band_follows_shift(items, axis, moved_axis, dx, dy, number, tilt)
  row_follows_band(row, items, axis, number, tilt)

  expected = items_of(row).map(item => shifted(item, dx, dy))
  prove is_permutation(items_of(other), expected)
  order_follows_shift(items_of(row), expected, dx, dy, tilt)

  // Floats can tie without being the same, so it matters that the sort is stable.
  ties_follow_shift(items_of(row), in_band(items, axis, number, tilt), dx, dy, tilt)
  prove identical(moved, items.map(item => shifted(item, dx, dy)))
  stable_sorts_agree(
    items_of(other),
    expected,
    in_band(moved, moved_axis, number, tilt),
    (a, b) => reads_before(a, b, tilt),
  )
}

// True if `sources` says where each item came from, and those that tie haven't changed places.
spec fn are_stable_sources<T: Ordered + Copy>(
  items: [Item<T>],
  original: [Item<T>],
  sources: [Int],
  tilt: Tilt,
) -> Bool {
  is_gathered(items, original, sources) and every right in 0..items.size {
    every left in 0..right {
      sources[left] < sources[right]
        or reads_before(items[left], items[right], tilt)
          != reads_before(items[right], items[left], tilt)
    }
  }
}

proof fn ties_follow_shift<T: Ordered + Copy>(
  items: [Item<T>],
  original: [Item<T>],
  dx: i128,
  dy: i128,
  tilt: Tilt,
) {
  require keeps_reading_ties(items, original, tilt)
  require every item in items { fits(item.x, dx) and fits(item.y, dy) }

  spec moved = items.map(item => shifted(item, dx, dy))
  spec moved_original = original.map(item => shifted(item, dx, dy))

  claim keeps_reading_ties(moved, moved_original, tilt)

  prove any sources: [Int] { are_stable_sources(items, original, sources, tilt) }
  prove every sources: [Int] {
    if are_stable_sources(items, original, sources, tilt) {
      keeps_reading_ties(moved, moved_original, tilt)
    }
  } by {
    keeps_ties_by_indexes(moved, moved_original, sources, (a, b) => reads_before(a, b, tilt))
  }
}

proof fn order_follows_shift<T: Ordered + Copy>(
  items: [Item<T>],
  moved: [Item<T>],
  dx: Int,
  dy: Int,
  tilt: Tilt,
) {
  require are_shifted(items, moved, dx, dy)
  require is_in_order(items, tilt)

  claim is_in_order(moved, tilt)
}

proof fn band_follows_shift<T: Copy>(
  items: [Item<T>],
  axis: Bands,
  moved_axis: Bands,
  dx: Int,
  dy: Int,
  number: Int,
  tilt: Tilt,
) {
  require every item in items {
    moved_axis.index_of(shifted(item, dx, dy).center_y(tilt)) == axis.index_of(item.center_y(tilt))
  }

  claim identical(
    in_band(items.map(item => shifted(item, dx, dy)), moved_axis, number, tilt),
    in_band(items, axis, number, tilt).map(item => shifted(item, dx, dy)),
  )
}

spec fn has_shifted_items<T: Copy>(
  row: [GridEntry<T>],
  moved: [GridEntry<T>],
  dx: Int,
  dy: Int,
) -> Bool {
  moved.size == row.size and every at, entry in row {
    is_shifted(entry.item, moved[at].item, dx, dy)
      and moved[at].straddles_rows == entry.straddles_rows
  }
}

proof fn entries_follow_shift<T: Copy>(
  row: [GridEntry<T>],
  other: [GridEntry<T>],
  plain: [RowEntry<T>],
  moved_plain: [RowEntry<T>],
  dx: Int,
  dy: Int,
) {
  require has_same_items(row, plain), has_same_items(other, moved_plain)
  require is_shifted_row(plain, moved_plain, dx, dy)

  claim has_shifted_items(row, other, dx, dy)
}

proof fn columns_follow_shift<T: Copy>(
  row: [GridEntry<T>],
  other: [GridEntry<T>],
  items: [Item<T>],
  moved: [Item<T>],
  axis: Bands,
  moved_axis: Bands,
  dx: Int,
  dy: Int,
  tilt: Tilt,
) {
  require are_shifted(items, moved, dx, dy)
  require every at, item in items {
    agree(axis, item.center_x(tilt), moved_axis, moved[at].center_x(tilt), item.x)
  }

  require has_shifted_items(row, other, dx, dy)
  require has_columns(row, items, axis, tilt), has_columns(other, moved, moved_axis, tilt)
  require flags_shared_cells(row), flags_shared_cells(other)

  claim is_shifted_grid_row(row, other, dx, dy)
}
