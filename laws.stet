// The rules that compare two calls, or that are about some part of the input.

part of ragged

// Shuffling the input changes nothing, not even the order of items that sit at the same spot. This
// is proved for Ints and text. With floats there's an exception, which floats.stet gives.
pub proof fn rows_ignore_order<T: Ordered + Copy>(
  items: [Item<T>],
  shuffled: [Item<T>],
  tolerance: Tolerance,
) {
  require is_permutation(shuffled, items)

  claim identical(rows(shuffled, tolerance), rows(items, tolerance))

  settling_ignores_order(items, shuffled, tolerance, item => item.y)
  axis = settle(items.map(item => item.y), tolerance)
  prove every number, row in rows(items, tolerance) {
    identical(rows(shuffled, tolerance)[number], row)
  } by {
    row_ignores_order(row, rows(shuffled, tolerance)[number], items, shuffled, axis, number)
  }
}

// The same holds of a grid, with its columns and all its flags.
pub proof fn grid_ignores_order<T: Ordered + Copy>(
  items: [Item<T>],
  shuffled: [Item<T>],
  row_tolerance: Tolerance,
  column_tolerance: Tolerance,
) {
  require is_permutation(shuffled, items)

  claim identical(
    grid(shuffled, row_tolerance, column_tolerance),
    grid(items, row_tolerance, column_tolerance),
  )

  rows_ignore_order(items, shuffled, row_tolerance)
  settling_ignores_order(items, shuffled, column_tolerance, item => item.x)
}

// Shifting every item by the same amount changes nothing but the items' own extents.
pub proof fn rows_ignore_shift<T: Ordered + Copy>(
  items: [Item<T>],
  moved: [Item<T>],
  dx: i128,
  dy: i128,
  tolerance: Tolerance,
) {
  require moved.size == items.size, every at, item in items { is_shifted(item, moved[at], dx, dy) }

  spec before = rows(items, tolerance)
  spec after = rows(moved, tolerance)

  claim after.size == before.size
  claim every number, row in before {
    after[number].size == row.size and every at, entry in row {
      is_shifted(entry.item, after[number][at].item, dx, dy)
        and after[number][at].straddles_rows == entry.straddles_rows
    }
  }

  axis = settle(items.map(item => item.y), tolerance)
  moved_axis = settle(moved.map(item => item.y), tolerance)
  settling_follows_shift(items.map(item => item.y), moved.map(item => item.y), dy, tolerance)
  prove every number, row in before { is_shifted_row(row, after[number], dx, dy) } by {
    row_follows_shift(row, after[number], items, moved, axis, moved_axis, dx, dy, number)
  }
}

// The same holds of a grid, with its columns and all its flags.
pub proof fn grid_ignores_shift<T: Ordered + Copy>(
  items: [Item<T>],
  moved: [Item<T>],
  dx: i128,
  dy: i128,
  row_tolerance: Tolerance,
  column_tolerance: Tolerance,
) {
  require moved.size == items.size, every at, item in items { is_shifted(item, moved[at], dx, dy) }

  spec before = grid(items, row_tolerance, column_tolerance)
  spec after = grid(moved, row_tolerance, column_tolerance)

  claim after.rows.size == before.rows.size and after.column_count == before.column_count
  claim every number, row in before.rows { is_shifted_grid_row(row, after.rows[number], dx, dy) }

  rows_ignore_shift(items, moved, dx, dy, row_tolerance)
  settling_follows_shift(items.map(item => item.x), moved.map(item => item.x), dx, column_tolerance)
  plain = rows(items, row_tolerance)
  moved_plain = rows(moved, row_tolerance)
  axis = settle(items.map(item => item.x), column_tolerance)
  moved_axis = settle(moved.map(item => item.x), column_tolerance)
  prove every number, row in before.rows {
    is_shifted_grid_row(row, after.rows[number], dx, dy)
  } by {
    other = after.rows[number]
    entries_follow_shift(row, other, plain[number], moved_plain[number], dx, dy)
    columns_follow_shift(row, other, items, moved, axis, moved_axis, dx, dy)
  }
}

// True if the two rows differ only in that each entry's item is shifted.
spec fn is_shifted_grid_row<T: Copy>(
  row: [GridEntry<T>],
  moved: [GridEntry<T>],
  dx: Int,
  dy: Int,
) -> Bool {
  moved.size == row.size and every at, entry in row {
    is_shifted(entry.item, moved[at].item, dx, dy)
      and identical(GridEntry { ..moved[at], item: entry.item }, entry)
  }
}

spec fn is_shifted<T: Copy>(item: Item<T>, moved: Item<T>, dx: Int, dy: Int) -> Bool {
  identical(moved.value, item.value)
    and moved.x.start == item.x.start + dx
    and moved.x.end == item.x.end + dx
    and moved.y.start == item.y.start + dy
    and moved.y.end == item.y.end + dy
}

// A line isn't broken up. Take a zone no taller than the tolerance, with no center within some
// margin above or below it. Two items in the zone whose centers are within that margin share a row.
// The zone and the margin are in half units.
internal proof fn rows_keep_lines_whole<T: Ordered + Copy>(
  items: [Item<T>],
  tolerance: Tolerance,
  top: Position,
  bottom: Position,
  margin: Distance,
  a: Item<T>,
  b: Item<T>,
) {
  require bottom - top <= 2 * tolerance
  require every item in items {
    top <= twice_center(item.y) <= bottom
      or twice_center(item.y) < top - margin
      or twice_center(item.y) > bottom + margin
  }

  require includes(items, a),
    includes(items, b),
    top <= twice_center(a.y) <= twice_center(b.y) <= bottom
  require twice_center(b.y) - twice_center(a.y) <= margin

  claim any row in rows(items, tolerance) {
    includes(items_of(row), a) and includes(items_of(row), b)
  }

  found = rows(items, tolerance)
  axis = settle(items.map(item => item.y), tolerance)
  settling_keeps_group(items.map(item => item.y), tolerance, top, bottom, margin, a.y, b.y)
  band_makes_row(found, items, axis, a, b)
}

// Nor is a column broken up. The zone and the margin are as above, along the other axis.
internal proof fn grid_keeps_columns_whole<T: Ordered + Copy>(
  items: [Item<T>],
  row_tolerance: Tolerance,
  column_tolerance: Tolerance,
  left: Position,
  right: Position,
  margin: Distance,
  a: GridEntry<T>,
  b: GridEntry<T>,
) {
  require right - left <= 2 * column_tolerance
  require every item in items {
    left <= twice_center(item.x) <= right
      or twice_center(item.x) < left - margin
      or twice_center(item.x) > right + margin
  }

  require left <= twice_center(a.item.x) <= twice_center(b.item.x) <= right
  require twice_center(b.item.x) - twice_center(a.item.x) <= margin

  spec found = grid(items, row_tolerance, column_tolerance).rows

  claim if found.any(row => includes(row, a)) and found.any(row => includes(row, b)) {
    a.column == b.column
  }

  extents = items.map(item => item.x)
  if extents.has(a.item.x) and extents.has(b.item.x) {
    settling_keeps_group(extents, column_tolerance, left, right, margin, a.item.x, b.item.x)
  }
}

// Unlike `has`, this can find a value that holds a NaN.
spec fn includes<T: Exact>(values: [T], wanted: T) -> Bool {
  any value in values { identical(value, wanted) }
}
