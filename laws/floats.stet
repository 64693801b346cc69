// The laws for values that are floats, which can be equal without being the same, or be NaN.

part of ragged

// Among items with the very same extents, floats go from least to greatest, and NaNs go last.
internal proof fn nans_go_last(
  items: [Item<F64>],
  tolerance: Tolerance,
  tilt: Tilt,
  capacity: Capacity,
) {
  claim every row in rows(items, tolerance, tilt, capacity) {
    every right in 0..row.size {
      every left in 0..right {
        a = row[left].item
        b = row[right].item
        if a.x == b.x and a.y == b.y { a.value <= b.value or b.value.is_nan() }
      }
    }
  }
}

// All that a shuffle can do is trade a NaN for another, or 0.0 for -0.0, at the very same extents.
internal proof fn floats_ignore_order(
  items: [Item<F64>],
  shuffled: [Item<F64>],
  tolerance: Tolerance,
  tilt: Tilt,
  capacity: Capacity,
) {
  require is_permutation(shuffled, items)

  spec before = rows(items, tolerance, tilt, capacity)
  spec after = rows(shuffled, tolerance, tilt, capacity)

  claim after.size == before.size
  claim every number, row in before { are_alike(row, after[number]) }

  settling_ignores_order(items, shuffled, tolerance, capacity, item => item.center_y(tilt))
  axis = settle(centers_y(items, tilt), tolerance, capacity)
  prove every number, row in before { are_alike(row, after[number]) } by {
    float_row_ignores_order(row, after[number], items, shuffled, axis, number, tilt)
  }
}

// Nor does it change a grid's columns, or the flags that come from them.
internal proof fn float_columns_ignore_order(
  items: [Item<F64>],
  shuffled: [Item<F64>],
  row_tolerance: Tolerance,
  column_tolerance: Tolerance,
  tilt: Tilt,
  capacity: Capacity,
) {
  require is_permutation(shuffled, items)

  spec before = grid(items, row_tolerance, column_tolerance, tilt, capacity)
  spec after = grid(shuffled, row_tolerance, column_tolerance, tilt, capacity)

  claim after.rows.size == before.rows.size and after.column_count == before.column_count
  claim every number, row in before.rows { have_same_columns(row, after.rows[number]) }

  floats_ignore_order(items, shuffled, row_tolerance, tilt, capacity)
  settling_ignores_order(items, shuffled, column_tolerance, unlimited, item => item.center_x(tilt))
  plain = rows(items, row_tolerance, tilt, capacity)
  other_plain = rows(shuffled, row_tolerance, tilt, capacity)
  axis = settle(centers_x(items, tilt), column_tolerance)
  prove every number, row in before.rows { have_same_columns(row, after.rows[number]) } by {
    columns_follow_extents(row, after.rows[number], plain[number], other_plain[number], axis, tilt)
  }
}

spec fn have_same_columns(row: [GridEntry<F64>], other: [GridEntry<F64>]) -> Bool {
  other.size == row.size and every at, entry in row {
    other[at].column == entry.column
      and other[at].straddles_columns == entry.straddles_columns
      and other[at].shares_cell == entry.shares_cell
  }
}

spec fn are_alike(row: [RowEntry<F64>], other: [RowEntry<F64>]) -> Bool {
  other.size == row.size and every at, entry in row {
    a = entry.item
    b = other[at].item
    a.x == b.x
      and a.y == b.y
      and (a.value == b.value or (a.value.is_nan() and b.value.is_nan()))
      and other[at].straddles_rows == entry.straddles_rows
  }
}
