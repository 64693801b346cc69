// The steps behind the rules in laws.stet.

part of ragged

proof fn settling_ignores_order<T: Copy>(
  items: [Item<T>],
  shuffled: [Item<T>],
  tolerance: Tolerance,
  side: fn(Item<T>) -> Extent,
) {
  require is_permutation(shuffled, items), items.size <= Size.max_items()

  claim identical(settle(shuffled.map(side), tolerance), settle(items.map(side), tolerance))

  bands.ignores_order(
    items.map(side).map(extent => extent.center()),
    shuffled.map(side).map(extent => extent.center()),
    2 * tolerance,
  )
}

proof fn row_ignores_order<T: Ordered + Copy>(
  row: [RowEntry<T>],
  other: [RowEntry<T>],
  items: [Item<T>],
  shuffled: [Item<T>],
  axis: Bands,
  number: Int,
) {
  require is_permutation(shuffled, items),
    is_row(row, items, axis, number),
    is_row(other, shuffled, axis, number)

  claim identical(other, row)
}

spec fn agree(axis: Bands, extent: Extent, moved_axis: Bands, moved: Extent) -> Bool {
  moved_axis.index_of(moved.center()) == axis.index_of(extent.center())
    and straddles(moved, moved_axis) == straddles(extent, axis)
}

proof fn settling_follows_shift(
  extents: [Extent],
  moved: [Extent],
  shift: Int,
  tolerance: Tolerance,
) {
  require moved.size == extents.size, extents.size <= Size.max_items()
  require every at, extent in extents {
    moved[at].start == extent.start + shift and moved[at].end == extent.end + shift
  }

  spec axis = settle(extents, tolerance)
  spec moved_axis = settle(moved, tolerance)

  claim moved_axis.count == axis.count
  claim every at, extent in extents { agree(axis, extent, moved_axis, moved[at]) }

  if extents.size > 0 {
    centers = extents.map(extent => extent.center())
    moved_centers = moved.map(extent => extent.center())
    bands.follows_shift(centers, moved_centers, 2 * shift, 2 * tolerance)
  }
}

spec fn is_shifted_row<T: Copy>(
  row: [RowEntry<T>],
  moved: [RowEntry<T>],
  dx: Int,
  dy: Int,
) -> Bool {
  moved.size == row.size and every at, entry in row {
    is_shifted(entry.item, moved[at].item, dx, dy)
      and moved[at].straddles_rows == entry.straddles_rows
  }
}

// Moves an item, or leaves it alone if that would take it out of Int's range.
spec fn shifted<T: Copy>(item: Item<T>, dx: Int, dy: Int) -> Item<T> {
  if fits(item.x, dx) and fits(item.y, dy) {
    Item {
      value: item.value,
      x: Extent { start: item.x.start + dx, end: item.x.end + dx },
      y: Extent { start: item.y.start + dy, end: item.y.end + dy },
    }
  } else {
    item
  }
}

spec fn fits(extent: Extent, shift: Int) -> Bool {
  Int.min_value() <= extent.start + shift and extent.end + shift <= Int.max_value()
}

proof fn row_follows_shift<T: Ordered + Copy>(
  row: [RowEntry<T>],
  other: [RowEntry<T>],
  items: [Item<T>],
  moved: [Item<T>],
  axis: Bands,
  moved_axis: Bands,
  dx: i128,
  dy: i128,
  number: Int,
) {
  require moved.size == items.size, every at, item in items { is_shifted(item, moved[at], dx, dy) }
  require every at, item in items { agree(axis, item.y, moved_axis, moved[at].y) }
  require is_row(row, items, axis, number), is_row(other, moved, moved_axis, number)
  require is_stable(row, items, axis, number), is_stable(other, moved, moved_axis, number)

  claim is_shifted_row(row, other, dx, dy)

  prove every at, item in items { identical(moved[at], shifted(item, dx, dy)) }

  band_follows_shift(items, axis, moved_axis, dx, dy, number)
  row_follows_band(row, items, axis, number)

  expected = items_of(row).map(item => shifted(item, dx, dy))
  prove is_permutation(items_of(other), expected)
  order_follows_shift(items_of(row), expected, dx, dy)

  // Floats can tie without being the same, so it matters that the sort is stable.
  ties_follow_shift(items_of(row), in_band(items, axis, number), dx, dy)
  prove identical(moved, items.map(item => shifted(item, dx, dy)))
  stable_sorts_agree(items_of(other), expected, in_band(moved, moved_axis, number), reads_before)
}

// True if `sources` says where each item came from, and those that tie haven't changed places.
spec fn are_stable_sources<T: Ordered + Copy>(
  items: [Item<T>],
  original: [Item<T>],
  sources: [Int],
) -> Bool {
  is_gathered(items, original, sources) and every right in 0..items.size {
    every left in 0..right {
      sources[left] < sources[right]
        or reads_before(items[left], items[right]) != reads_before(items[right], items[left])
    }
  }
}

proof fn ties_follow_shift<T: Ordered + Copy>(
  items: [Item<T>],
  original: [Item<T>],
  dx: i128,
  dy: i128,
) {
  require keeps_ties(items, original, reads_before)
  require every item in items { fits(item.x, dx) and fits(item.y, dy) }

  spec moved = items.map(item => shifted(item, dx, dy))
  spec moved_original = original.map(item => shifted(item, dx, dy))

  claim keeps_ties(moved, moved_original, reads_before)

  prove any sources: [Int] { are_stable_sources(items, original, sources) }
  prove every sources: [Int] {
    if are_stable_sources(items, original, sources) {
      keeps_ties(moved, moved_original, reads_before)
    }
  } by {
    keeps_ties_by_indexes(moved, moved_original, sources, reads_before)
  }
}

proof fn order_follows_shift<T: Ordered + Copy>(
  items: [Item<T>],
  moved: [Item<T>],
  dx: Int,
  dy: Int,
) {
  require moved.size == items.size, every at, item in items { is_shifted(item, moved[at], dx, dy) }
  require items.sorted(reads_before)

  claim moved.sorted(reads_before)
}

proof fn band_follows_shift<T: Copy>(
  items: [Item<T>],
  axis: Bands,
  moved_axis: Bands,
  dx: Int,
  dy: Int,
  number: Int,
) {
  require every item in items {
    moved_axis.index_of(shifted(item, dx, dy).y.center()) == axis.index_of(item.y.center())
  }

  claim identical(
    in_band(items.map(item => shifted(item, dx, dy)), moved_axis, number),
    in_band(items, axis, number).map(item => shifted(item, dx, dy)),
  )
}

spec fn has_shifted_items<T: Copy>(
  row: [GridEntry<T>],
  moved: [GridEntry<T>],
  dx: Int,
  dy: Int,
) -> Bool {
  moved.size == row.size and every at, entry in row {
    is_shifted(entry.item, moved[at].item, dx, dy)
      and moved[at].straddles_rows == entry.straddles_rows
  }
}

proof fn entries_follow_shift<T: Copy>(
  row: [GridEntry<T>],
  other: [GridEntry<T>],
  plain: [RowEntry<T>],
  moved_plain: [RowEntry<T>],
  dx: Int,
  dy: Int,
) {
  require has_same_items(row, plain), has_same_items(other, moved_plain)
  require is_shifted_row(plain, moved_plain, dx, dy)

  claim has_shifted_items(row, other, dx, dy)
}

proof fn columns_follow_shift<T: Copy>(
  row: [GridEntry<T>],
  other: [GridEntry<T>],
  items: [Item<T>],
  moved: [Item<T>],
  axis: Bands,
  moved_axis: Bands,
  dx: Int,
  dy: Int,
) {
  require moved.size == items.size, every at, item in items { is_shifted(item, moved[at], dx, dy) }
  require every at, item in items { agree(axis, item.x, moved_axis, moved[at].x) }
  require has_shifted_items(row, other, dx, dy)
  require has_columns(row, items, axis), has_columns(other, moved, moved_axis)
  require flags_shared_cells(row), flags_shared_cells(other)

  claim is_shifted_grid_row(row, other, dx, dy)
}

proof fn settling_keeps_group(
  extents: [Extent],
  tolerance: Tolerance,
  low: Position,
  high: Position,
  margin: Distance,
  a: Extent,
  b: Extent,
) {
  require high - low <= 2 * tolerance
  require every extent in extents {
    low <= twice_center(extent) <= high
      or twice_center(extent) < low - margin
      or twice_center(extent) > high + margin
  }

  require extents.has(a), extents.has(b), low <= twice_center(a) <= twice_center(b) <= high
  require twice_center(b) - twice_center(a) <= margin

  claim share_band(settle(extents, tolerance), a, b)

  bands.keeps_group(
    extents.map(extent => extent.center()),
    2 * tolerance,
    low,
    high,
    margin,
    a.center(),
    b.center(),
  )
}

spec fn share_band(axis: Bands, a: Extent, b: Extent) -> Bool {
  axis.index_of(a.center()) == axis.index_of(b.center()) and axis.index_of(a.center()) < axis.count
}

proof fn band_makes_row<T: Ordered + Copy>(
  found: [List<RowEntry<T>>],
  items: [Item<T>],
  axis: Bands,
  a: Item<T>,
  b: Item<T>,
) {
  require found.size == axis.count, are_rows(found, items, axis)
  require includes(items, a), includes(items, b), share_band(axis, a.y, b.y)

  claim any row in found { includes(items_of(row), a) and includes(items_of(row), b) }

  number = axis.index_of(a.y.center())
  row_follows_band(found[number], items, axis, number)
}
