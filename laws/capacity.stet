// The laws about a capacity that no row exceeds.

part of ragged

// A capacity changes nothing if none of the rows that are made without it has more items than that.
pub proof fn rows_ignore_ample_capacity<T: Ordered + Copy>(
  items: [Item<T>],
  tolerance: Tolerance,
  tilt: Tilt,
  capacity: Capacity,
) {
  spec before = rows(items, tolerance, tilt)
  spec after = rows(items, tolerance, tilt, capacity)

  require every row in before { row.size <= capacity }

  claim identical(after, before)

  centers = centers_y(items, tilt)
  axis = settle(centers, tolerance)
  prove every number in 0..axis.count { axis.size_of(number, centers) <= capacity } by {
    row_is_as_full_as_band(before[number], items, axis, number, tilt)
  }

  bands.ignores_ample_capacity(centers, allowance_of(tolerance, capacity))
  prove every number, row in before { identical(after[number], row) } by {
    band_has_one_row(row, after[number], items, axis, number, tilt)
  }
}

// The same holds of a grid, with its columns and all its flags.
pub proof fn grid_ignores_ample_capacity<T: Ordered + Copy>(
  items: [Item<T>],
  row_tolerance: Tolerance,
  column_tolerance: Tolerance,
  tilt: Tilt,
  capacity: Capacity,
) {
  require every row in rows(items, row_tolerance, tilt) { row.size <= capacity }

  claim identical(
    grid(items, row_tolerance, column_tolerance, tilt, capacity),
    grid(items, row_tolerance, column_tolerance, tilt),
  )

  rows_ignore_ample_capacity(items, row_tolerance, tilt, capacity)
}
