// The terms for what `grid` promises its callers.

part of ragged

spec fn has_same_items<T: Copy>(row: [GridEntry<T>], plain: [RowEntry<T>]) -> Bool {
  row.size == plain.size and every at, entry in row {
    identical(entry.item, plain[at].item) and entry.straddles_rows == plain[at].straddles_rows
  }
}

spec fn columns_ascend<T>(row: [GridEntry<T>]) -> Bool {
  every right in 0..row.size {
    every left in 0..right { row[left].column <= row[right].column }
  }
}

spec fn flags_shared_cells<T: Copy>(row: [GridEntry<T>]) -> Bool {
  every at, entry in row {
    entry.shares_cell
      == any other in 0..row.size { other != at and row[other].column == entry.column }
  }
}

spec fn is_used<T: Copy>(gridded: [List<GridEntry<T>>], column: Int) -> Bool {
  any row in gridded {
    any entry in row { entry.column == column }
  }
}

spec fn reaches_another_column<T: Copy>(
  entry: GridEntry<T>,
  gridded: [List<GridEntry<T>>],
  tilt: Tilt,
) -> Bool {
  any row in gridded {
    any other in row {
      other.column != entry.column
        and reaches_past(entry.item.x, straight_x(other.item, tilt) - straight_x(entry.item, tilt))
    }
  }
}

// True if, across two rows, each column fits the tolerance and is left of the columns after it.
spec fn line_up<T: Copy>(
  row: [GridEntry<T>],
  other: [GridEntry<T>],
  tolerance: Int,
  tilt: Tilt,
) -> Bool {
  every a in row {
    every b in other {
      distance = straight_x(b.item, tilt) - straight_x(a.item, tilt)
      (a.column != b.column or distance <= in_steps(tolerance))
        and (a.column >= b.column or distance > 0)
    }
  }
}
