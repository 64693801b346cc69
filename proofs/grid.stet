// The steps from what's known of bands to what's claimed of a grid's columns.

part of ragged

proof fn entries_are_items<T: Copy>(found: [List<RowEntry<T>>], items: [Item<T>]) {
  require is_permutation(found.flat_map(row => items_of(row)), items)

  claim come_from(found, items)
}

spec fn shows_all<T: Copy>(gridded: [List<GridEntry<T>>], items: [Item<T>]) -> Bool {
  every item in items {
    any row in gridded {
      any entry in row { identical(item, entry.item) }
    }
  }
}

proof fn items_are_entries<T: Copy>(
  gridded: [List<GridEntry<T>>],
  found: [List<RowEntry<T>>],
  items: [Item<T>],
) {
  require is_permutation(found.flat_map(row => items_of(row)), items)
  require gridded.size == found.size,
    every number, row in gridded { has_same_items(row, found[number]) }

  claim shows_all(gridded, items)
}

// True if the entry's column and its flag for straddling columns come from these bands.
spec fn is_placed_by<T: Copy>(entry: GridEntry<T>, axis: Bands) -> Bool {
  entry.column == axis.index_of(entry.item.x.center())
    and entry.straddles_columns == straddles(entry.item.x, axis)
}

spec fn has_columns<T: Copy>(row: [GridEntry<T>], items: [Item<T>], axis: Bands) -> Bool {
  every entry in row {
    is_placed_by(entry, axis) and any item in items { identical(item, entry.item) }
  }
}

proof fn rows_line_up<T: Copy>(
  row: [GridEntry<T>],
  other: [GridEntry<T>],
  items: [Item<T>],
  axis: Bands,
  tolerance: Int,
) {
  require has_columns(row, items, axis), has_columns(other, items, axis)
  require every a in items {
    every b in items {
      if axis.index_of(a.x.center()) == axis.index_of(b.x.center()) {
        twice_center(a.x) - twice_center(b.x) <= 2 * tolerance
      }
    }
  }

  claim line_up(row, other, tolerance)
}

proof fn columns_are_counted<T: Copy>(
  gridded: [List<GridEntry<T>>],
  items: [Item<T>],
  axis: Bands,
) {
  require every row in gridded { has_columns(row, items, axis) }
  require every item in items { axis.index_of(item.x.center()) < axis.count }

  claim every row in gridded {
    every entry in row { entry.column < axis.count }
  }
}

proof fn columns_are_filled<T: Copy>(gridded: [List<GridEntry<T>>], items: [Item<T>], axis: Bands) {
  require shows_all(gridded, items), every row in gridded { has_columns(row, items, axis) }
  require every column in 0..axis.count {
    any item in items { axis.index_of(item.x.center()) == column }
  }

  claim every column in 0..axis.count { is_used(gridded, column) }
}

proof fn column_flags_are_exact<T: Copy>(
  gridded: [List<GridEntry<T>>],
  items: [Item<T>],
  axis: Bands,
) {
  require shows_all(gridded, items), every row in gridded { has_columns(row, items, axis) }
  require axis.has_borders_between(items.map(item => item.x).map(extent => extent.center()))

  claim every row in gridded {
    every entry in row {
      entry.straddles_columns == reaches_another_column(entry, gridded)
    }
  } by {
    straddling_is_exact(entry.item.x, items.map(item => item.x), axis)
  }
}
