// The steps from what's known of bands to what's claimed of a grid's columns.

part of ragged

proof fn entries_are_items<T: Copy>(found: [List<RowEntry<T>>], items: [Item<T>]) {
  require is_permutation(found.flat_map(row => items_of(row)), items)

  claim come_from(found, items)

  permutation_has_same_items(found.flat_map(row => items_of(row)), items)
  prove every row in found {
    every entry in row {
      any item in found.flat_map(each_row => items_of(each_row)) { identical(item, entry.item) }
    }
  }
}

proof fn columns_follow_centers<T: Copy>(row: [RowEntry<T>], axis: Bands) {
  require reads_left_to_right(row)

  claim every right in 0..row.size {
    every left in 0..right {
      axis.index_of(row[left].item.x.center()) <= axis.index_of(row[right].item.x.center())
    }
  } by {
    bands.keeps_order(axis, row[left].item.x.center(), row[right].item.x.center())
  }
}

spec fn has_columns<T: Copy>(row: [GridEntry<T>], items: [Item<T>], axis: Bands) -> Bool {
  every entry in row {
    entry.column == axis.index_of(entry.item.x.center())
      and any item in items { identical(item, entry.item) }
  }
}

proof fn rows_line_up<T: Copy>(
  row: [GridEntry<T>],
  other: [GridEntry<T>],
  items: [Item<T>],
  axis: Bands,
  tolerance: Int,
) {
  require has_columns(row, items, axis), has_columns(other, items, axis)
  require every a in items {
    every b in items {
      if axis.index_of(a.x.center()) == axis.index_of(b.x.center()) {
        twice_center(a.x) - twice_center(b.x) <= 2 * tolerance
      }
    }
  }

  claim line_up(row, other, tolerance)

  prove every a in row {
    every b in other {
      a.column >= b.column or twice_center(b.item.x) > twice_center(a.item.x)
    }
  } by {
    bands.keeps_order(axis, b.item.x.center(), a.item.x.center())
  }
}
