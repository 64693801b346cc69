// Sorts items whose positions are only roughly equal, such as the words on a scanned form, by first
// settling them into bands.
//
// A comparison that treats near positions as equal contradicts itself: a may be near b, and b near
// c, while a isn't near c. Bands don't, since each item is given exactly one.
//
// The public calls are here, except for `find_tilt`, which is in search.stet. The terms that their
// claims use are defined in terms/.

pub module

part tilt, axes, order, search
part terms/centers, terms/rows, terms/grid, terms/axes, terms/order
part laws/shuffle, laws/shift, laws/groups, laws/capacity, laws/search, laws/floats
part proofs/order, proofs/rows, proofs/grid, proofs/shuffle, proofs/shift, proofs/groups
part proofs/capacity, proofs/search, proofs/floats, proofs/values

import ./bands { Bands, Position }
import ./gaps { Allowance, Distance, unlimited }

// How far apart the centers in one row or column may be.
pub type Tolerance = Int where it >= 0

// How many items fit in one row, which is 1 or more.
pub type Capacity = gaps.Capacity

// What an item covers along one axis.
pub data Extent { start: Int, end: Int } where start <= end

// A value, and where it sits. x grows to the right, and y grows downward.
pub data Item<T> { value: T, x: Extent, y: Extent }

// An item in a row. It straddles rows if it reaches past the center of an item in another row.
pub data RowEntry<T> { item: Item<T>, straddles_rows: Bool }

// An item in a grid. It straddles columns if it reaches past the center of an item in another
// column, and it shares a cell if another item has both its row and its column.
pub data GridEntry<T> {
  item: Item<T>,
  column: Size,
  straddles_rows: Bool,
  straddles_columns: Bool,
  shares_cell: Bool,
}

// Rows whose entries know their columns. Empty cells aren't stored, since scattered items would
// make about as many rows and as many columns as there are items.
pub type Grid<T> { pub readonly rows: List<List<GridEntry<T>>>, pub readonly column_count: Size }
  claim every row in @rows { columns_ascend(row) }

// Returns the extent between two edges, which may come in either order.
pub fn Extent.between(one_edge: Int, other_edge: Int) -> Extent {
  claim (result.start, result.end) == (one_edge, other_edge)
    or (result.start, result.end) == (other_edge, one_edge)

  Extent { start: min(one_edge, other_edge), end: max(one_edge, other_edge) }
}

// Gathers the items into rows, from top to bottom, and orders each row from left to right.
// At a tilt they count as straightened, but come back with the extents that they were given.
// A row with more items than the capacity is split, unless all its centers are level.
pub fn rows<T: Ordered + Copy>(
  items: [Item<T>],
  tolerance: Tolerance,
  tilt: Tilt = 0,
  capacity: Capacity = unlimited,
) -> List<List<RowEntry<T>>> {
  claim never panics
  claim terminates

  // Each item comes back exactly once.
  claim is_permutation(result.flat_map(row => items_of(row)), items)
  claim every row in result { not row.is_empty() }
  claim every row in result { fits_tolerance(row, tolerance, tilt) }
  claim every row in result { row.size <= capacity or is_level(row, tilt) }

  // This order is strict, so level centers share a row.
  claim read_top_to_bottom(result, tilt)
  claim every row in result { reads_left_to_right(row, tilt) }
  claim every row in result { breaks_ties(row, tilt) }
  claim every number, row in result {
    every entry in row {
      entry.straddles_rows == reaches_another_row(entry, number, result, tilt)
    }
  }

  // The laws in laws/ follow from these.
  spec axis = settle(centers_y(items, tilt), tolerance, capacity)
  claim settle(centers_y(items, tilt), tolerance, capacity) returns _
  claim result.size == axis.count and are_rows(result, items, axis, tilt)
  claim every number, row in result { is_stable(row, items, axis, number, tilt) }

  row_bands = settle(centers_y(items, tilt), tolerance, capacity)
  members = group_by_row(items, row_bands, tilt)
  found = List.filled_by(members.size, at => read_across(members[at], row_bands, at, tilt))

  // Each row is the items of one band, so the claims follow from what's known of bands.
  prove every number, row in found { is_row(row, items, row_bands, number, tilt) }
  proof none_is_lost(found, items, row_bands, tilt)
  proof rows_follow_bands(found, items, row_bands, tilt)
  proof rows_are_filled(found, items, row_bands, tilt)
  proof rows_fit(found, items, row_bands, tolerance, tilt)
  proof rows_keep_capacity(found, items, row_bands, tilt, capacity)
  proof rows_descend(found, row_bands, tilt)
  proof ties_are_broken(found, items, row_bands, tilt)
  proof flags_are_exact(found, items, row_bands, tilt)
  found
}

// Makes the same rows as `rows` does, and bands the items into columns too, from left to right.
// Columns have no capacity.
pub fn grid<T: Ordered + Copy>(
  items: [Item<T>],
  row_tolerance: Tolerance,
  column_tolerance: Tolerance,
  tilt: Tilt = 0,
  capacity: Capacity = unlimited,
) -> Grid<T> {
  spec plain = rows(items, row_tolerance, tilt, capacity)

  claim never panics
  claim terminates
  claim result.rows.size == plain.size
    and every number, row in result.rows { has_same_items(row, plain[number]) }
  claim every row in result.rows { flags_shared_cells(row) }
  claim every row in result.rows {
    every entry in row { entry.column < result.column_count }
  }

  claim every column in 0..result.column_count { is_used(result.rows, column) }
  claim every row in result.rows {
    every other in result.rows { line_up(row, other, column_tolerance, tilt) }
  }

  claim every row in result.rows {
    every entry in row {
      entry.straddles_columns == reaches_another_column(entry, result.rows, tilt)
    }
  }

  // The laws in laws/ follow from these.
  spec axis = settle(centers_x(items, tilt), column_tolerance)
  claim settle(centers_x(items, tilt), column_tolerance) returns _
  claim result.column_count == axis.count
    and every row in result.rows { has_columns(row, items, axis, tilt) }

  column_bands = settle(centers_x(items, tilt), column_tolerance)
  found = rows(items, row_tolerance, tilt, capacity)
  gridded = found.map(row => add_columns(row, column_bands, tilt))

  // Each entry's column is its item's band, so the claims follow from what's known of bands.
  proof entries_are_items(found, items)
  prove every row in gridded { has_columns(row, items, column_bands, tilt) } by {
    prove any plain_row in found { has_same_items(row, plain_row) }
  }

  prove every row in gridded {
    every other in gridded { line_up(row, other, column_tolerance, tilt) }
  } by {
    rows_line_up(row, other, items, column_bands, column_tolerance, tilt)
  }

  proof items_are_entries(gridded, found, items)

  // The proof passes without this step, but takes much longer.
  proof columns_are_counted(gridded, items, column_bands, tilt)
  proof columns_are_filled(gridded, items, column_bands, tilt)
  proof column_flags_are_exact(gridded, items, column_bands, tilt)
  Grid { rows: gridded, column_count: column_bands.count }
}

// Returns the entries in one cell, from left to right. A cell outside the grid has none.
pub fn Grid.cell(self, row: Int, column: Int) -> [GridEntry<T>] {
  claim never panics
  claim identical(
    result,
    if 0 <= row < @rows.size { @rows[row].filter(entry => entry.column == column) } else { [] },
  )

  entries = @rows.get(row) else return []
  first = entries.partition_point(entry => entry.column < column)
  entries[first..entries.partition_point(entry => entry.column <= column)]
}
