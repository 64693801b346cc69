// The laws about shifting every item by the same amount.
//
// The `capped_` laws are the general ones, for any tilt and any capacity. The rest are short for
// them, since a law's parameter can't have a default.

part of ragged

spec fn is_shifted<T: Copy>(item: Item<T>, moved: Item<T>, dx: Int, dy: Int) -> Bool {
  identical(moved.value, item.value)
    and moved.x.start == item.x.start + dx
    and moved.x.end == item.x.end + dx
    and moved.y.start == item.y.start + dy
    and moved.y.end == item.y.end + dy
}

spec fn are_shifted<T: Copy>(items: [Item<T>], moved: [Item<T>], dx: Int, dy: Int) -> Bool {
  moved.size == items.size and every at, item in items { is_shifted(item, moved[at], dx, dy) }
}

// True if the two rows differ only in that each entry's item is shifted.
spec fn is_shifted_row<T: Copy>(
  row: [RowEntry<T>],
  moved: [RowEntry<T>],
  dx: Int,
  dy: Int,
) -> Bool {
  moved.size == row.size and every at, entry in row {
    is_shifted(entry.item, moved[at].item, dx, dy)
      and moved[at].straddles_rows == entry.straddles_rows
  }
}

// The same for a grid's rows, with their columns and all their flags.
spec fn is_shifted_grid_row<T: Copy>(
  row: [GridEntry<T>],
  moved: [GridEntry<T>],
  dx: Int,
  dy: Int,
) -> Bool {
  moved.size == row.size and every at, entry in row {
    is_shifted(entry.item, moved[at].item, dx, dy)
      and identical(GridEntry { ..moved[at], item: entry.item }, entry)
  }
}

// Shifting every item by the same amount changes nothing but the items' own extents.
pub proof fn capped_rows_ignore_shift<T: Ordered + Copy>(
  items: [Item<T>],
  moved: [Item<T>],
  dx: i128,
  dy: i128,
  tolerance: Tolerance,
  tilt: Tilt,
  capacity: Capacity,
) {
  require are_shifted(items, moved, dx, dy)

  spec before = rows(items, tolerance, tilt, capacity)
  spec after = rows(moved, tolerance, tilt, capacity)

  claim after.size == before.size
  claim every number, row in before { is_shifted_row(row, after[number], dx, dy) }

  axis = settle(centers_y(items, tilt), tolerance, capacity)
  moved_axis = settle(centers_y(moved, tilt), tolerance, capacity)
  row_bands_follow_shift(items, moved, dx, dy, tolerance, tilt, capacity)
  prove every number, row in before { is_shifted_row(row, after[number], dx, dy) } by {
    row_follows_shift(row, after[number], items, moved, axis, moved_axis, dx, dy, number, tilt)
  }
}

// The same holds of a grid, with its columns and all its flags.
pub proof fn capped_grid_ignores_shift<T: Ordered + Copy>(
  items: [Item<T>],
  moved: [Item<T>],
  dx: i128,
  dy: i128,
  row_tolerance: Tolerance,
  column_tolerance: Tolerance,
  tilt: Tilt,
  capacity: Capacity,
) {
  require are_shifted(items, moved, dx, dy)

  spec before = grid(items, row_tolerance, column_tolerance, tilt, capacity)
  spec after = grid(moved, row_tolerance, column_tolerance, tilt, capacity)

  claim after.rows.size == before.rows.size and after.column_count == before.column_count
  claim every number, row in before.rows { is_shifted_grid_row(row, after.rows[number], dx, dy) }

  capped_rows_ignore_shift(items, moved, dx, dy, row_tolerance, tilt, capacity)
  column_bands_follow_shift(items, moved, dx, dy, column_tolerance, tilt)
  plain = rows(items, row_tolerance, tilt, capacity)
  moved_plain = rows(moved, row_tolerance, tilt, capacity)
  axis = settle(centers_x(items, tilt), column_tolerance)
  moved_axis = settle(centers_x(moved, tilt), column_tolerance)
  prove every number, row in before.rows {
    is_shifted_grid_row(row, after.rows[number], dx, dy)
  } by {
    other = after.rows[number]
    entries_follow_shift(row, other, plain[number], moved_plain[number], dx, dy)
    columns_follow_shift(row, other, items, moved, axis, moved_axis, dx, dy, tilt)
  }
}

// The same laws for calls that give a tilt, but no capacity.

pub proof fn tilted_rows_ignore_shift<T: Ordered + Copy>(
  items: [Item<T>],
  moved: [Item<T>],
  dx: i128,
  dy: i128,
  tolerance: Tolerance,
  tilt: Tilt,
) {
  require are_shifted(items, moved, dx, dy)

  spec before = rows(items, tolerance, tilt)
  spec after = rows(moved, tolerance, tilt)

  claim after.size == before.size
  claim every number, row in before { is_shifted_row(row, after[number], dx, dy) }

  capped_rows_ignore_shift(items, moved, dx, dy, tolerance, tilt, unlimited)
}

pub proof fn tilted_grid_ignores_shift<T: Ordered + Copy>(
  items: [Item<T>],
  moved: [Item<T>],
  dx: i128,
  dy: i128,
  row_tolerance: Tolerance,
  column_tolerance: Tolerance,
  tilt: Tilt,
) {
  require are_shifted(items, moved, dx, dy)

  spec before = grid(items, row_tolerance, column_tolerance, tilt)
  spec after = grid(moved, row_tolerance, column_tolerance, tilt)

  claim after.rows.size == before.rows.size and after.column_count == before.column_count
  claim every number, row in before.rows { is_shifted_grid_row(row, after.rows[number], dx, dy) }

  capped_grid_ignores_shift(items, moved, dx, dy, row_tolerance, column_tolerance, tilt, unlimited)
}

// The same laws for calls that give neither.

pub proof fn rows_ignore_shift<T: Ordered + Copy>(
  items: [Item<T>],
  moved: [Item<T>],
  dx: i128,
  dy: i128,
  tolerance: Tolerance,
) {
  require are_shifted(items, moved, dx, dy)

  spec before = rows(items, tolerance)
  spec after = rows(moved, tolerance)

  claim after.size == before.size
  claim every number, row in before { is_shifted_row(row, after[number], dx, dy) }

  tilted_rows_ignore_shift(items, moved, dx, dy, tolerance, 0)
}

pub proof fn grid_ignores_shift<T: Ordered + Copy>(
  items: [Item<T>],
  moved: [Item<T>],
  dx: i128,
  dy: i128,
  row_tolerance: Tolerance,
  column_tolerance: Tolerance,
) {
  require are_shifted(items, moved, dx, dy)

  spec before = grid(items, row_tolerance, column_tolerance)
  spec after = grid(moved, row_tolerance, column_tolerance)

  claim after.rows.size == before.rows.size and after.column_count == before.column_count
  claim every number, row in before.rows { is_shifted_grid_row(row, after.rows[number], dx, dy) }

  tilted_grid_ignores_shift(items, moved, dx, dy, row_tolerance, column_tolerance, 0)
}
