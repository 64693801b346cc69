// The rules that compare two calls, or that are about some part of the input.

part of ragged

// Shuffling the input changes nothing, not even the order of items that sit at the same spot. This
// is proved for Ints and text. With floats there's an exception, which floats.stet gives.
pub proof fn capped_rows_ignore_order<T: Ordered + Copy>(
  items: [Item<T>],
  shuffled: [Item<T>],
  tolerance: Tolerance,
  tilt: Tilt,
  capacity: Capacity,
) {
  require is_permutation(shuffled, items)

  claim identical(rows(shuffled, tolerance, tilt, capacity), rows(items, tolerance, tilt, capacity))

  settling_ignores_order(items, shuffled, tolerance, capacity, item => item.center_y(tilt))
  axis = settle(centers_y(items, tilt), tolerance, capacity)
  prove every number, row in rows(items, tolerance, tilt, capacity) {
    identical(rows(shuffled, tolerance, tilt, capacity)[number], row)
  } by {
    row_ignores_order(
      row,
      rows(shuffled, tolerance, tilt, capacity)[number],
      items,
      shuffled,
      axis,
      number,
      tilt,
    )
  }
}

// The same holds of a grid, with its columns and all its flags.
pub proof fn capped_grid_ignores_order<T: Ordered + Copy>(
  items: [Item<T>],
  shuffled: [Item<T>],
  row_tolerance: Tolerance,
  column_tolerance: Tolerance,
  tilt: Tilt,
  capacity: Capacity,
) {
  require is_permutation(shuffled, items)

  claim identical(
    grid(shuffled, row_tolerance, column_tolerance, tilt, capacity),
    grid(items, row_tolerance, column_tolerance, tilt, capacity),
  )

  capped_rows_ignore_order(items, shuffled, row_tolerance, tilt, capacity)
  settling_ignores_order(items, shuffled, column_tolerance, unlimited, item => item.center_x(tilt))
}

// Shifting every item by the same amount changes nothing but the items' own extents.
pub proof fn capped_rows_ignore_shift<T: Ordered + Copy>(
  items: [Item<T>],
  moved: [Item<T>],
  dx: i128,
  dy: i128,
  tolerance: Tolerance,
  tilt: Tilt,
  capacity: Capacity,
) {
  require are_shifted(items, moved, dx, dy)

  spec before = rows(items, tolerance, tilt, capacity)
  spec after = rows(moved, tolerance, tilt, capacity)

  claim after.size == before.size
  claim every number, row in before { is_shifted_row(row, after[number], dx, dy) }

  axis = settle(centers_y(items, tilt), tolerance, capacity)
  moved_axis = settle(centers_y(moved, tilt), tolerance, capacity)
  row_bands_follow_shift(items, moved, dx, dy, tolerance, tilt, capacity)
  prove every number, row in before { is_shifted_row(row, after[number], dx, dy) } by {
    row_follows_shift(row, after[number], items, moved, axis, moved_axis, dx, dy, number, tilt)
  }
}

// The same holds of a grid, with its columns and all its flags.
pub proof fn capped_grid_ignores_shift<T: Ordered + Copy>(
  items: [Item<T>],
  moved: [Item<T>],
  dx: i128,
  dy: i128,
  row_tolerance: Tolerance,
  column_tolerance: Tolerance,
  tilt: Tilt,
  capacity: Capacity,
) {
  require are_shifted(items, moved, dx, dy)

  spec before = grid(items, row_tolerance, column_tolerance, tilt, capacity)
  spec after = grid(moved, row_tolerance, column_tolerance, tilt, capacity)

  claim after.rows.size == before.rows.size and after.column_count == before.column_count
  claim every number, row in before.rows { is_shifted_grid_row(row, after.rows[number], dx, dy) }

  capped_rows_ignore_shift(items, moved, dx, dy, row_tolerance, tilt, capacity)
  column_bands_follow_shift(items, moved, dx, dy, column_tolerance, tilt)
  plain = rows(items, row_tolerance, tilt, capacity)
  moved_plain = rows(moved, row_tolerance, tilt, capacity)
  axis = settle(centers_x(items, tilt), column_tolerance)
  moved_axis = settle(centers_x(moved, tilt), column_tolerance)
  prove every number, row in before.rows {
    is_shifted_grid_row(row, after.rows[number], dx, dy)
  } by {
    other = after.rows[number]
    entries_follow_shift(row, other, plain[number], moved_plain[number], dx, dy)
    columns_follow_shift(row, other, items, moved, axis, moved_axis, dx, dy, tilt)
  }
}

spec fn is_shifted<T: Copy>(item: Item<T>, moved: Item<T>, dx: Int, dy: Int) -> Bool {
  identical(moved.value, item.value)
    and moved.x.start == item.x.start + dx
    and moved.x.end == item.x.end + dx
    and moved.y.start == item.y.start + dy
    and moved.y.end == item.y.end + dy
}

spec fn are_shifted<T: Copy>(items: [Item<T>], moved: [Item<T>], dx: Int, dy: Int) -> Bool {
  moved.size == items.size and every at, item in items { is_shifted(item, moved[at], dx, dy) }
}

// True if the two rows differ only in that each entry's item is shifted.
spec fn is_shifted_row<T: Copy>(
  row: [RowEntry<T>],
  moved: [RowEntry<T>],
  dx: Int,
  dy: Int,
) -> Bool {
  moved.size == row.size and every at, entry in row {
    is_shifted(entry.item, moved[at].item, dx, dy)
      and moved[at].straddles_rows == entry.straddles_rows
  }
}

// The same for a grid's rows, with their columns and all their flags.
spec fn is_shifted_grid_row<T: Copy>(
  row: [GridEntry<T>],
  moved: [GridEntry<T>],
  dx: Int,
  dy: Int,
) -> Bool {
  moved.size == row.size and every at, entry in row {
    is_shifted(entry.item, moved[at].item, dx, dy)
      and identical(GridEntry { ..moved[at], item: entry.item }, entry)
  }
}

// A capacity changes nothing if none of the rows that are made without it has more items than that.
pub proof fn rows_ignore_ample_capacity<T: Ordered + Copy>(
  items: [Item<T>],
  tolerance: Tolerance,
  tilt: Tilt,
  capacity: Capacity,
) {
  spec before = rows(items, tolerance, tilt)
  spec after = rows(items, tolerance, tilt, capacity)

  require every row in before { row.size <= capacity }

  claim identical(after, before)

  centers = centers_y(items, tilt)
  axis = settle(centers, tolerance)
  prove every number in 0..axis.count { axis.size_of(number, centers) <= capacity } by {
    row_is_as_full_as_band(before[number], items, axis, number, tilt)
  }

  bands.ignores_ample_capacity(centers, allowance_of(tolerance, capacity))
  prove every number, row in before { identical(after[number], row) } by {
    band_has_one_row(row, after[number], items, axis, number, tilt)
  }
}

// The same holds of a grid, with its columns and all its flags.
pub proof fn grid_ignores_ample_capacity<T: Ordered + Copy>(
  items: [Item<T>],
  row_tolerance: Tolerance,
  column_tolerance: Tolerance,
  tilt: Tilt,
  capacity: Capacity,
) {
  require every row in rows(items, row_tolerance, tilt) { row.size <= capacity }

  claim identical(
    grid(items, row_tolerance, column_tolerance, tilt, capacity),
    grid(items, row_tolerance, column_tolerance, tilt),
  )

  rows_ignore_ample_capacity(items, row_tolerance, tilt, capacity)
}

// A line isn't broken up. Take a zone that's neither too tall nor too full, with no center within
// some margin above or below it. Two items in the zone whose centers are within that margin share a
// row. The zone and the margin are in steps.
internal proof fn rows_keep_lines_whole<T: Ordered + Copy>(
  items: [Item<T>],
  tolerance: Tolerance,
  top: Position,
  bottom: Position,
  margin: Distance,
  a: Item<T>,
  b: Item<T>,
  tilt: Tilt,
  capacity: Capacity,
) {
  require bottom - top <= in_steps(tolerance)
  require items.count(item => top <= straight_y(item, tilt) <= bottom) <= capacity
  require every item in items {
    top <= straight_y(item, tilt) <= bottom
      or straight_y(item, tilt) < top - margin
      or straight_y(item, tilt) > bottom + margin
  }

  require includes(items, a),
    includes(items, b),
    top <= straight_y(a, tilt) <= straight_y(b, tilt) <= bottom
  require straight_y(b, tilt) - straight_y(a, tilt) <= margin

  claim any row in rows(items, tolerance, tilt, capacity) {
    includes(items_of(row), a) and includes(items_of(row), b)
  }

  found = rows(items, tolerance, tilt, capacity)
  axis = settle(centers_y(items, tilt), tolerance, capacity)
  settling_keeps_group(
    centers_y(items, tilt),
    tolerance,
    capacity,
    top,
    bottom,
    margin,
    a.center_y(tilt),
    b.center_y(tilt),
  )
  band_makes_row(found, items, axis, a, b, tilt)
}

// Nor is a column broken up. The zone and the margin are as above, along the other axis.
internal proof fn grid_keeps_columns_whole<T: Ordered + Copy>(
  items: [Item<T>],
  row_tolerance: Tolerance,
  column_tolerance: Tolerance,
  left: Position,
  right: Position,
  margin: Distance,
  a: GridEntry<T>,
  b: GridEntry<T>,
  tilt: Tilt,
  capacity: Capacity,
) {
  require right - left <= in_steps(column_tolerance)
  require every item in items {
    left <= straight_x(item, tilt) <= right
      or straight_x(item, tilt) < left - margin
      or straight_x(item, tilt) > right + margin
  }

  require left <= straight_x(a.item, tilt) <= straight_x(b.item, tilt) <= right
  require straight_x(b.item, tilt) - straight_x(a.item, tilt) <= margin

  spec found = grid(items, row_tolerance, column_tolerance, tilt, capacity).rows

  claim if found.any(row => includes(row, a)) and found.any(row => includes(row, b)) {
    a.column == b.column
  }

  centers = centers_x(items, tilt)
  (a_center, b_center) = (a.item.center_x(tilt), b.item.center_x(tilt))
  if centers.has(a_center) and centers.has(b_center) {
    settling_keeps_group(
      centers, column_tolerance, unlimited, left, right, margin, a_center, b_center,
    )
  }

  // Without these two steps, the proof only just passes.
  entry_has_column(found, items, settle(centers, column_tolerance), a, tilt)

  // The same for the other entry.
  entry_has_column(found, items, settle(centers, column_tolerance), b, tilt)
}

// Unlike `has`, this can find a value that holds a NaN.
spec fn includes<T: Exact>(values: [T], wanted: T) -> Bool {
  any value in values { identical(value, wanted) }
}
