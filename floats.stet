// The rules for values that are floats, which can be equal without being the same, or be NaN.

part of ragged

// Among items with the very same extents, floats go from least to greatest, and NaNs go last.
internal proof fn nans_go_last(items: [Item<F64>], tolerance: Tolerance) {
  claim every row in rows(items, tolerance) {
    every right in 0..row.size {
      every left in 0..right {
        a = row[left].item
        b = row[right].item
        if a.x == b.x and a.y == b.y { a.value <= b.value or b.value.is_nan() }
      }
    }
  }
}

// All that a shuffle can do is trade a NaN for another, or 0.0 for -0.0, at the very same extents.
internal proof fn floats_ignore_order(
  items: [Item<F64>],
  shuffled: [Item<F64>],
  tolerance: Tolerance,
) {
  require is_permutation(shuffled, items)

  spec before = rows(items, tolerance)
  spec after = rows(shuffled, tolerance)

  claim after.size == before.size
  claim every number, row in before { are_alike(row, after[number]) }

  settling_ignores_order(items, shuffled, tolerance, item => item.y)
  axis = settle(items.map(item => item.y), tolerance)
  prove every number, row in before { are_alike(row, after[number]) } by {
    float_row_ignores_order(row, after[number], items, shuffled, axis, number)
  }
}

spec fn are_alike(row: [RowEntry<F64>], other: [RowEntry<F64>]) -> Bool {
  other.size == row.size and every at, entry in row {
    a = entry.item
    b = other[at].item
    a.x == b.x
      and a.y == b.y
      and (a.value == b.value or (a.value.is_nan() and b.value.is_nan()))
      and other[at].straddles_rows == entry.straddles_rows
  }
}
