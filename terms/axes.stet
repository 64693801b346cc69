// The terms that tie rows and columns to the bands that they were made from.

part of ragged

spec fn straddles(center: Position, extent: Extent, axis: Bands) -> Bool {
  axis.is_overrun(axis.index_of(center), center - extent.reach(), center + extent.reach())
}

spec fn in_band<T: Copy>(items: [Item<T>], axis: Bands, number: Int, tilt: Tilt) -> List<Item<T>> {
  items.filter(item => axis.index_of(item.center_y(tilt)) == number)
}

// True if the row is the items of one band, in reading order and with their flags.
spec fn is_row<T: Ordered + Copy>(
  row: [RowEntry<T>],
  items: [Item<T>],
  axis: Bands,
  number: Int,
  tilt: Tilt,
) -> Bool {
  is_permutation(items_of(row), in_band(items, axis, number, tilt))
    and is_in_order(items_of(row), tilt)
    and every entry in row {
      entry.straddles_rows == straddles(entry.item.center_y(tilt), entry.item.y, axis)
    }
}

// True if the row's items that tie are still in the input's order.
spec fn is_stable<T: Ordered + Copy>(
  row: [RowEntry<T>],
  items: [Item<T>],
  axis: Bands,
  number: Int,
  tilt: Tilt,
) -> Bool {
  keeps_reading_ties(items_of(row), in_band(items, axis, number, tilt), tilt)
}

spec fn are_rows<T: Ordered + Copy>(
  found: [List<RowEntry<T>>],
  items: [Item<T>],
  axis: Bands,
  tilt: Tilt,
) -> Bool {
  every number, row in found { is_row(row, items, axis, number, tilt) }
}

// True if the entry's column and its flag for straddling columns come from these bands.
spec fn is_placed_by<T: Copy>(entry: GridEntry<T>, axis: Bands, tilt: Tilt) -> Bool {
  entry.column == axis.index_of(entry.item.center_x(tilt))
    and entry.straddles_columns == straddles(entry.item.center_x(tilt), entry.item.x, axis)
}

spec fn has_columns<T: Copy>(
  row: [GridEntry<T>],
  items: [Item<T>],
  axis: Bands,
  tilt: Tilt,
) -> Bool {
  every entry in row {
    is_placed_by(entry, axis, tilt) and any item in items { identical(item, entry.item) }
  }
}
