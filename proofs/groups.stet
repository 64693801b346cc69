// The steps behind laws/groups.stet.

part of ragged

proof fn settling_keeps_group(
  centers: [Position],
  tolerance: Tolerance,
  capacity: Capacity,
  low: Position,
  high: Position,
  margin: Distance,
  a: Position,
  b: Position,
) {
  require high - low <= in_steps(tolerance), bands.stands_apart(centers, low, high, margin)
  require bands.count_within(centers, low, high) <= capacity
  require centers.has(a), centers.has(b), low <= a <= b <= high, b - a <= margin

  claim share_band(settle(centers, tolerance, capacity), a, b)

  bands.keeps_group(centers, allowance_of(tolerance, capacity), low, high, margin, a, b)
}

spec fn share_band(axis: Bands, a: Position, b: Position) -> Bool {
  axis.index_of(a) == axis.index_of(b) and axis.index_of(a) < axis.count
}

proof fn band_makes_row<T: Ordered + Copy>(
  found: [List<RowEntry<T>>],
  items: [Item<T>],
  axis: Bands,
  a: Item<T>,
  b: Item<T>,
  tilt: Tilt,
) {
  require found.size == axis.count, are_rows(found, items, axis, tilt)
  require includes(items, a),
    includes(items, b),
    share_band(axis, a.center_y(tilt), b.center_y(tilt))

  claim any row in found { includes(items_of(row), a) and includes(items_of(row), b) }

  number = axis.index_of(a.center_y(tilt))
  row_follows_band(found[number], items, axis, number, tilt)
}

proof fn entry_has_column<T: Copy>(
  gridded: [List<GridEntry<T>>],
  items: [Item<T>],
  axis: Bands,
  entry: GridEntry<T>,
  tilt: Tilt,
) {
  require every row in gridded { has_columns(row, items, axis, tilt) }

  claim if gridded.any(row => includes(row, entry)) {
    entry.column == axis.index_of(entry.item.center_x(tilt))
      and centers_x(items, tilt).has(entry.item.center_x(tilt))
  }
}
