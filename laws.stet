// The rules that compare two calls, or that are about some part of the input.

part of ragged

// Shuffling the input changes nothing, not even the order of items that sit at the same spot.
pub proof fn rows_ignore_order<T: Ordered + Copy>(
  items: [Item<T>],
  shuffled: [Item<T>],
  tolerance: Tolerance,
) {
  require is_permutation(shuffled, items)

  claim identical(rows(shuffled, tolerance), rows(items, tolerance))

  settling_ignores_order(items, shuffled, tolerance, item => item.y)
  axis = settle(items.map(item => item.y), tolerance)
  prove every number, row in rows(items, tolerance) {
    identical(rows(shuffled, tolerance)[number], row)
  } by {
    row_ignores_order(row, rows(shuffled, tolerance)[number], items, shuffled, axis, number)
  }
}

// Shifting every item by the same amount changes nothing but the items' own extents.
pub proof fn rows_ignore_shift<T: Ordered + Copy>(
  items: [Item<T>],
  moved: [Item<T>],
  dx: i128,
  dy: i128,
  tolerance: Tolerance,
) {
  require moved.size == items.size, every at, item in items { is_shifted(item, moved[at], dx, dy) }

  spec before = rows(items, tolerance)
  spec after = rows(moved, tolerance)

  claim after.size == before.size
  claim every number, row in before {
    after[number].size == row.size and every at, entry in row {
      is_shifted(entry.item, after[number][at].item, dx, dy)
        and after[number][at].straddles_rows == entry.straddles_rows
    }
  }

  axis = settle(items.map(item => item.y), tolerance)
  moved_axis = settle(moved.map(item => item.y), tolerance)
  settling_follows_shift(items.map(item => item.y), moved.map(item => item.y), dy, tolerance)
  prove every number, row in before { is_shifted_row(row, after[number], dx, dy) } by {
    row_follows_shift(row, after[number], items, moved, axis, moved_axis, dx, dy, number)
  }
}

spec fn is_shifted<T: Copy>(item: Item<T>, moved: Item<T>, dx: Int, dy: Int) -> Bool {
  identical(moved.value, item.value)
    and moved.x.start == item.x.start + dx
    and moved.x.end == item.x.end + dx
    and moved.y.start == item.y.start + dy
    and moved.y.end == item.y.end + dy
}

// A line isn't broken up. Take a zone no taller than the tolerance, with no center within some
// margin above or below it. Two items in the zone whose centers are within that margin share a row.
// The zone and the margin are in half units.
internal proof fn rows_keep_lines_whole<T: Ordered + Copy>(
  items: [Item<T>],
  tolerance: Tolerance,
  top: Position,
  bottom: Position,
  margin: Distance,
  a: Item<T>,
  b: Item<T>,
) {
  require bottom - top <= 2 * tolerance
  require every item in items {
    top <= twice_center(item.y) <= bottom
      or twice_center(item.y) < top - margin
      or twice_center(item.y) > bottom + margin
  }

  require items.has(a), items.has(b), top <= twice_center(a.y) <= twice_center(b.y) <= bottom
  require twice_center(b.y) - twice_center(a.y) <= margin

  claim any row in rows(items, tolerance) { items_of(row).has(a) and items_of(row).has(b) }

  found = rows(items, tolerance)
  axis = settle(items.map(item => item.y), tolerance)
  settling_keeps_group(items.map(item => item.y), tolerance, top, bottom, margin, a.y, b.y)
  band_makes_row(found, items, axis, a, b)
}

// Nor is a column broken up. The zone and the margin are as above, along the other axis.
internal proof fn grid_keeps_columns_whole<T: Ordered + Copy>(
  items: [Item<T>],
  row_tolerance: Tolerance,
  column_tolerance: Tolerance,
  left: Position,
  right: Position,
  margin: Distance,
  a: GridEntry<T>,
  b: GridEntry<T>,
) {
  require right - left <= 2 * column_tolerance
  require every item in items {
    left <= twice_center(item.x) <= right
      or twice_center(item.x) < left - margin
      or twice_center(item.x) > right + margin
  }

  require left <= twice_center(a.item.x) <= twice_center(b.item.x) <= right
  require twice_center(b.item.x) - twice_center(a.item.x) <= margin

  spec found = grid(items, row_tolerance, column_tolerance).rows

  claim if found.any(row => row.has(a)) and found.any(row => row.has(b)) { a.column == b.column }

  extents = items.map(item => item.x)
  if extents.has(a.item.x) and extents.has(b.item.x) {
    settling_keeps_group(extents, column_tolerance, left, right, margin, a.item.x, b.item.x)
  }
}
