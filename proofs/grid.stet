// The steps from what's known of bands to what's claimed of a grid's columns.

part of ragged

proof fn entries_are_items<T: Copy>(found: [List<RowEntry<T>>], items: [Item<T>]) {
  require is_permutation(found.flat_map(row => items_of(row)), items)

  claim come_from(found, items)
}

spec fn shows_all<T: Copy>(gridded: [List<GridEntry<T>>], items: [Item<T>]) -> Bool {
  every item in items {
    any row in gridded {
      any entry in row { identical(item, entry.item) }
    }
  }
}

proof fn items_are_entries<T: Copy>(
  gridded: [List<GridEntry<T>>],
  found: [List<RowEntry<T>>],
  items: [Item<T>],
) {
  require is_permutation(found.flat_map(row => items_of(row)), items)
  require gridded.size == found.size,
    every number, row in gridded { has_same_items(row, found[number]) }

  claim shows_all(gridded, items)
}

proof fn rows_line_up<T: Copy>(
  row: [GridEntry<T>],
  other: [GridEntry<T>],
  items: [Item<T>],
  axis: Bands,
  tolerance: Int,
  tilt: Tilt,
) {
  require has_columns(row, items, axis, tilt), has_columns(other, items, axis, tilt)
  require every a in items {
    every b in items {
      if axis.index_of(a.center_x(tilt)) == axis.index_of(b.center_x(tilt)) {
        straight_x(a, tilt) - straight_x(b, tilt) <= in_steps(tolerance)
      }
    }
  }

  claim line_up(row, other, tolerance, tilt)
}

proof fn columns_are_counted<T: Copy>(
  gridded: [List<GridEntry<T>>],
  items: [Item<T>],
  axis: Bands,
  tilt: Tilt,
) {
  require every row in gridded { has_columns(row, items, axis, tilt) }
  require every item in items { axis.index_of(item.center_x(tilt)) < axis.count }

  claim every row in gridded {
    every entry in row { entry.column < axis.count }
  }
}

proof fn columns_are_filled<T: Copy>(
  gridded: [List<GridEntry<T>>],
  items: [Item<T>],
  axis: Bands,
  tilt: Tilt,
) {
  require shows_all(gridded, items), every row in gridded { has_columns(row, items, axis, tilt) }
  require every column in 0..axis.count {
    any item in items { axis.index_of(item.center_x(tilt)) == column }
  }

  claim every column in 0..axis.count { is_used(gridded, column) }
}

proof fn column_flags_are_exact<T: Copy>(
  gridded: [List<GridEntry<T>>],
  items: [Item<T>],
  axis: Bands,
  tilt: Tilt,
) {
  require shows_all(gridded, items), every row in gridded { has_columns(row, items, axis, tilt) }
  require axis.has_borders_between(centers_x(items, tilt))

  claim every row in gridded {
    every entry in row {
      entry.straddles_columns == reaches_another_column(entry, gridded, tilt)
    }
  } by {
    straddling_is_exact(entry.item.center_x(tilt), entry.item.x, centers_x(items, tilt), axis)
  }
}
