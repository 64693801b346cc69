// The steps from how many centers a band has to the rules about a row's capacity.

part of ragged

proof fn row_is_as_full_as_band<T: Ordered + Copy>(
  row: [RowEntry<T>],
  items: [Item<T>],
  axis: Bands,
  number: Int,
  tilt: Tilt,
) {
  require is_row(row, items, axis, number, tilt), items.size <= Size.max_items()

  claim row.size == axis.size_of(number, centers_y(items, tilt))
}

proof fn rows_keep_capacity<T: Ordered + Copy>(
  found: [List<RowEntry<T>>],
  items: [Item<T>],
  axis: Bands,
  tilt: Tilt,
  capacity: Capacity,
) {
  spec centers = centers_y(items, tilt)

  require items.size <= Size.max_items(), are_rows(found, items, axis, tilt)
  require every number in 0..found.size {
    axis.size_of(number, centers) <= capacity or axis.is_level(number, centers)
  }

  claim every number, row in found { row.size <= capacity or is_level(row, tilt) } by {
    row_keeps_capacity(row, items, axis, number, tilt, capacity)
  }
}

proof fn row_keeps_capacity<T: Ordered + Copy>(
  row: [RowEntry<T>],
  items: [Item<T>],
  axis: Bands,
  number: Int,
  tilt: Tilt,
  capacity: Capacity,
) {
  spec centers = centers_y(items, tilt)

  require is_row(row, items, axis, number, tilt), items.size <= Size.max_items()
  require axis.size_of(number, centers) <= capacity or axis.is_level(number, centers)

  claim row.size <= capacity or is_level(row, tilt)

  row_follows_band(row, items, axis, number, tilt)
  row_is_as_full_as_band(row, items, axis, number, tilt)
}

proof fn band_has_one_row<T: Ordered + Copy>(
  row: [RowEntry<T>],
  other: [RowEntry<T>],
  items: [Item<T>],
  axis: Bands,
  number: Int,
  tilt: Tilt,
) {
  require is_row(row, items, axis, number, tilt), is_stable(row, items, axis, number, tilt)
  require is_row(other, items, axis, number, tilt), is_stable(other, items, axis, number, tilt)

  claim identical(other, row)

  stable_sorts_agree(
    items_of(other),
    items_of(row),
    in_band(items, axis, number, tilt),
    (a, b) => reads_before(a, b, tilt),
  )
}
