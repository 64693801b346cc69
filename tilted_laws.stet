// The public laws at any tilt, with no capacity. Like those in level_laws.stet, they stand in for a
// default parameter.

part of ragged

pub proof fn tilted_rows_ignore_order<T: Ordered + Copy>(
  items: [Item<T>],
  shuffled: [Item<T>],
  tolerance: Tolerance,
  tilt: Tilt,
) {
  require is_permutation(shuffled, items)

  claim identical(rows(shuffled, tolerance, tilt), rows(items, tolerance, tilt))

  capped_rows_ignore_order(items, shuffled, tolerance, tilt, unlimited)
}

pub proof fn tilted_grid_ignores_order<T: Ordered + Copy>(
  items: [Item<T>],
  shuffled: [Item<T>],
  row_tolerance: Tolerance,
  column_tolerance: Tolerance,
  tilt: Tilt,
) {
  require is_permutation(shuffled, items)

  claim identical(
    grid(shuffled, row_tolerance, column_tolerance, tilt),
    grid(items, row_tolerance, column_tolerance, tilt),
  )

  capped_grid_ignores_order(items, shuffled, row_tolerance, column_tolerance, tilt, unlimited)
}

pub proof fn tilted_rows_ignore_shift<T: Ordered + Copy>(
  items: [Item<T>],
  moved: [Item<T>],
  dx: i128,
  dy: i128,
  tolerance: Tolerance,
  tilt: Tilt,
) {
  require are_shifted(items, moved, dx, dy)

  spec before = rows(items, tolerance, tilt)
  spec after = rows(moved, tolerance, tilt)

  claim after.size == before.size
  claim every number, row in before { is_shifted_row(row, after[number], dx, dy) }

  capped_rows_ignore_shift(items, moved, dx, dy, tolerance, tilt, unlimited)
}

pub proof fn tilted_grid_ignores_shift<T: Ordered + Copy>(
  items: [Item<T>],
  moved: [Item<T>],
  dx: i128,
  dy: i128,
  row_tolerance: Tolerance,
  column_tolerance: Tolerance,
  tilt: Tilt,
) {
  require are_shifted(items, moved, dx, dy)

  spec before = grid(items, row_tolerance, column_tolerance, tilt)
  spec after = grid(moved, row_tolerance, column_tolerance, tilt)

  claim after.rows.size == before.rows.size and after.column_count == before.column_count
  claim every number, row in before.rows { is_shifted_grid_row(row, after.rows[number], dx, dy) }

  capped_grid_ignores_shift(items, moved, dx, dy, row_tolerance, column_tolerance, tilt, unlimited)
}
