// The laws that a line or a column which stands apart from the others isn't broken up.

part of ragged

// A line isn't broken up. Take a zone that's neither too tall nor too full, with no center within
// some margin above or below it. Two items in the zone whose centers are within that margin share a
// row. The zone and the margin are in steps.
internal proof fn rows_keep_lines_whole<T: Ordered + Copy>(
  items: [Item<T>],
  tolerance: Tolerance,
  top: Position,
  bottom: Position,
  margin: Distance,
  a: Item<T>,
  b: Item<T>,
  tilt: Tilt,
  capacity: Capacity,
) {
  require bottom - top <= in_steps(tolerance)
  require items.count(item => top <= straight_y(item, tilt) <= bottom) <= capacity
  require every item in items {
    top <= straight_y(item, tilt) <= bottom
      or straight_y(item, tilt) < top - margin
      or straight_y(item, tilt) > bottom + margin
  }

  require includes(items, a),
    includes(items, b),
    top <= straight_y(a, tilt) <= straight_y(b, tilt) <= bottom
  require straight_y(b, tilt) - straight_y(a, tilt) <= margin

  claim any row in rows(items, tolerance, tilt, capacity) {
    includes(items_of(row), a) and includes(items_of(row), b)
  }

  found = rows(items, tolerance, tilt, capacity)
  axis = settle(centers_y(items, tilt), tolerance, capacity)
  settling_keeps_group(
    centers_y(items, tilt),
    tolerance,
    capacity,
    top,
    bottom,
    margin,
    a.center_y(tilt),
    b.center_y(tilt),
  )
  band_makes_row(found, items, axis, a, b, tilt)
}

// Nor is a column broken up. The zone and the margin are as above, along the other axis.
internal proof fn grid_keeps_columns_whole<T: Ordered + Copy>(
  items: [Item<T>],
  row_tolerance: Tolerance,
  column_tolerance: Tolerance,
  left: Position,
  right: Position,
  margin: Distance,
  a: GridEntry<T>,
  b: GridEntry<T>,
  tilt: Tilt,
  capacity: Capacity,
) {
  require right - left <= in_steps(column_tolerance)
  require every item in items {
    left <= straight_x(item, tilt) <= right
      or straight_x(item, tilt) < left - margin
      or straight_x(item, tilt) > right + margin
  }

  require left <= straight_x(a.item, tilt) <= straight_x(b.item, tilt) <= right
  require straight_x(b.item, tilt) - straight_x(a.item, tilt) <= margin

  spec found = grid(items, row_tolerance, column_tolerance, tilt, capacity).rows

  claim if found.any(row => includes(row, a)) and found.any(row => includes(row, b)) {
    a.column == b.column
  }

  centers = centers_x(items, tilt)
  (a_center, b_center) = (a.item.center_x(tilt), b.item.center_x(tilt))
  if centers.has(a_center) and centers.has(b_center) {
    settling_keeps_group(
      centers, column_tolerance, unlimited, left, right, margin, a_center, b_center,
    )
  }

  // Without these two steps, the proof only just passes.
  entry_has_column(found, items, settle(centers, column_tolerance), a, tilt)

  // The same for the other entry.
  entry_has_column(found, items, settle(centers, column_tolerance), b, tilt)
}

// Unlike `has`, this can find a value that holds a NaN.
spec fn includes<T: Exact>(values: [T], wanted: T) -> Bool {
  any value in values { identical(value, wanted) }
}
