// The laws about shuffling the input.
//
// The `capped_` laws are the general ones, for any tilt and any capacity. The rest are short for
// them, since a law's parameter can't have a default.

part of ragged

// Shuffling the input changes nothing, not even the order of items that sit at the same spot. This
// is proved for Ints and text. With floats there's an exception, which laws/floats.stet gives.
pub proof fn capped_rows_ignore_order<T: Ordered + Copy>(
  items: [Item<T>],
  shuffled: [Item<T>],
  tolerance: Tolerance,
  tilt: Tilt,
  capacity: Capacity,
) {
  require is_permutation(shuffled, items)

  claim identical(rows(shuffled, tolerance, tilt, capacity), rows(items, tolerance, tilt, capacity))

  settling_ignores_order(items, shuffled, tolerance, capacity, item => item.center_y(tilt))
  axis = settle(centers_y(items, tilt), tolerance, capacity)
  prove every number, row in rows(items, tolerance, tilt, capacity) {
    identical(rows(shuffled, tolerance, tilt, capacity)[number], row)
  } by {
    row_ignores_order(
      row,
      rows(shuffled, tolerance, tilt, capacity)[number],
      items,
      shuffled,
      axis,
      number,
      tilt,
    )
  }
}

// The same holds of a grid, with its columns and all its flags.
pub proof fn capped_grid_ignores_order<T: Ordered + Copy>(
  items: [Item<T>],
  shuffled: [Item<T>],
  row_tolerance: Tolerance,
  column_tolerance: Tolerance,
  tilt: Tilt,
  capacity: Capacity,
) {
  require is_permutation(shuffled, items)

  claim identical(
    grid(shuffled, row_tolerance, column_tolerance, tilt, capacity),
    grid(items, row_tolerance, column_tolerance, tilt, capacity),
  )

  capped_rows_ignore_order(items, shuffled, row_tolerance, tilt, capacity)
  settling_ignores_order(items, shuffled, column_tolerance, unlimited, item => item.center_x(tilt))
}

// The same laws for calls that give a tilt, but no capacity.

pub proof fn tilted_rows_ignore_order<T: Ordered + Copy>(
  items: [Item<T>],
  shuffled: [Item<T>],
  tolerance: Tolerance,
  tilt: Tilt,
) {
  require is_permutation(shuffled, items)

  claim identical(rows(shuffled, tolerance, tilt), rows(items, tolerance, tilt))

  capped_rows_ignore_order(items, shuffled, tolerance, tilt, unlimited)
}

pub proof fn tilted_grid_ignores_order<T: Ordered + Copy>(
  items: [Item<T>],
  shuffled: [Item<T>],
  row_tolerance: Tolerance,
  column_tolerance: Tolerance,
  tilt: Tilt,
) {
  require is_permutation(shuffled, items)

  claim identical(
    grid(shuffled, row_tolerance, column_tolerance, tilt),
    grid(items, row_tolerance, column_tolerance, tilt),
  )

  capped_grid_ignores_order(items, shuffled, row_tolerance, column_tolerance, tilt, unlimited)
}

// The same laws for calls that give neither.

pub proof fn rows_ignore_order<T: Ordered + Copy>(
  items: [Item<T>],
  shuffled: [Item<T>],
  tolerance: Tolerance,
) {
  require is_permutation(shuffled, items)

  claim identical(rows(shuffled, tolerance), rows(items, tolerance))

  tilted_rows_ignore_order(items, shuffled, tolerance, 0)
}

pub proof fn grid_ignores_order<T: Ordered + Copy>(
  items: [Item<T>],
  shuffled: [Item<T>],
  row_tolerance: Tolerance,
  column_tolerance: Tolerance,
) {
  require is_permutation(shuffled, items)

  claim identical(
    grid(shuffled, row_tolerance, column_tolerance),
    grid(items, row_tolerance, column_tolerance),
  )

  tilted_grid_ignores_order(items, shuffled, row_tolerance, column_tolerance, 0)
}
