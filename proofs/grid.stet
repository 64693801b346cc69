// The steps from what's known of bands to what's claimed of a grid's columns.

part of ragged

proof fn entries_are_items<T: Copy>(found: [List<RowEntry<T>>], items: [Item<T>]) {
  require is_permutation(found.flat_map(row => items_of(row)), items)

  claim come_from(found, items)
}

spec fn has_columns<T: Copy>(row: [GridEntry<T>], items: [Item<T>], axis: Bands) -> Bool {
  every entry in row {
    entry.column == axis.index_of(entry.item.x.center())
      and any item in items { identical(item, entry.item) }
  }
}

proof fn rows_line_up<T: Copy>(
  row: [GridEntry<T>],
  other: [GridEntry<T>],
  items: [Item<T>],
  axis: Bands,
  tolerance: Int,
) {
  require has_columns(row, items, axis), has_columns(other, items, axis)
  require every a in items {
    every b in items {
      if axis.index_of(a.x.center()) == axis.index_of(b.x.center()) {
        twice_center(a.x) - twice_center(b.x) <= 2 * tolerance
      }
    }
  }

  claim line_up(row, other, tolerance)
}
