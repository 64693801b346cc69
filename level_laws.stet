// The public laws at a tilt of 0, with no capacity. A law's parameter can't have a default, so each
// has its own name.

part of ragged

pub proof fn rows_ignore_order<T: Ordered + Copy>(
  items: [Item<T>],
  shuffled: [Item<T>],
  tolerance: Tolerance,
) {
  require is_permutation(shuffled, items)

  claim identical(rows(shuffled, tolerance), rows(items, tolerance))

  tilted_rows_ignore_order(items, shuffled, tolerance, 0)
}

pub proof fn grid_ignores_order<T: Ordered + Copy>(
  items: [Item<T>],
  shuffled: [Item<T>],
  row_tolerance: Tolerance,
  column_tolerance: Tolerance,
) {
  require is_permutation(shuffled, items)

  claim identical(
    grid(shuffled, row_tolerance, column_tolerance),
    grid(items, row_tolerance, column_tolerance),
  )

  tilted_grid_ignores_order(items, shuffled, row_tolerance, column_tolerance, 0)
}

pub proof fn rows_ignore_shift<T: Ordered + Copy>(
  items: [Item<T>],
  moved: [Item<T>],
  dx: i128,
  dy: i128,
  tolerance: Tolerance,
) {
  require are_shifted(items, moved, dx, dy)

  spec before = rows(items, tolerance)
  spec after = rows(moved, tolerance)

  claim after.size == before.size
  claim every number, row in before { is_shifted_row(row, after[number], dx, dy) }

  tilted_rows_ignore_shift(items, moved, dx, dy, tolerance, 0)
}

pub proof fn grid_ignores_shift<T: Ordered + Copy>(
  items: [Item<T>],
  moved: [Item<T>],
  dx: i128,
  dy: i128,
  row_tolerance: Tolerance,
  column_tolerance: Tolerance,
) {
  require are_shifted(items, moved, dx, dy)

  spec before = grid(items, row_tolerance, column_tolerance)
  spec after = grid(moved, row_tolerance, column_tolerance)

  claim after.rows.size == before.rows.size and after.column_count == before.column_count
  claim every number, row in before.rows { is_shifted_grid_row(row, after.rows[number], dx, dy) }

  tilted_grid_ignores_shift(items, moved, dx, dy, row_tolerance, column_tolerance, 0)
}
