// The steps behind laws/shuffle.stet.

part of ragged

proof fn settling_ignores_order<T: Copy>(
  items: [Item<T>],
  shuffled: [Item<T>],
  tolerance: Tolerance,
  capacity: Capacity,
  center: fn(Item<T>) -> Position,
) {
  require is_permutation(shuffled, items), items.size <= Size.max_items()

  claim identical(
    settle(shuffled.map(center), tolerance, capacity),
    settle(items.map(center), tolerance, capacity),
  )

  bands.ignores_order(items.map(center), shuffled.map(center), allowance_of(tolerance, capacity))
}

proof fn row_ignores_order<T: Ordered + Copy>(
  row: [RowEntry<T>],
  other: [RowEntry<T>],
  items: [Item<T>],
  shuffled: [Item<T>],
  axis: Bands,
  number: Int,
  tilt: Tilt,
) {
  require is_permutation(shuffled, items),
    is_row(row, items, axis, number, tilt),
    is_row(other, shuffled, axis, number, tilt)

  claim identical(other, row)
}
