// The steps behind laws/search.stet.

part of ragged

proof fn rank_ignores_order<T: Copy>(
  items: [Item<T>],
  shuffled: [Item<T>],
  tolerance: Tolerance,
  tilt: Tilt,
) {
  require is_permutation(shuffled, items), items.size <= Size.max_items()

  claim rank(shuffled, tolerance, tilt) == rank(items, tolerance, tilt)

  settling_ignores_order(items, shuffled, tolerance, unlimited, item => item.center_y(tilt))
}

proof fn rank_ignores_shift<T: Copy>(
  items: [Item<T>],
  moved: [Item<T>],
  dx: Int,
  dy: Int,
  tolerance: Tolerance,
  tilt: Tilt,
) {
  require are_shifted(items, moved, dx, dy), items.size <= Size.max_items()

  claim rank(moved, tolerance, tilt) == rank(items, tolerance, tilt)

  shift = straight_dy(dx, dy, tilt)
  settling_follows_shift(
    centers_y(items, tilt),
    centers_y(moved, tilt),
    shift,
    tolerance,
    unlimited,
  )
}

proof fn spreads_add_up<T: Ordered + Copy>(
  found: [List<RowEntry<T>>],
  items: [Item<T>],
  tolerance: Tolerance,
  tilt: Tilt,
) {
  spec axis = settle(centers_y(items, tilt), tolerance)

  require items.size <= Size.max_items()
  require found.size == axis.count, are_rows(found, items, axis, tilt)

  claim sum_of_spreads(found, tilt) == axis.total_spread()

  prove every number, row in found {
    spread(row.map(entry => entry.item.center_y(tilt))) == axis.spread_of(number)
  } by {
    row_spreads_as_band(row, items, axis, number, tilt)
  }
}

proof fn row_spreads_as_band<T: Ordered + Copy>(
  row: [RowEntry<T>],
  items: [Item<T>],
  axis: Bands,
  number: Size,
  tilt: Tilt,
) {
  spec centers = centers_y(items, tilt)

  require is_row(row, items, axis, number, tilt), number < axis.count
  require axis.has_borders_between(centers), axis.has_ends_of(centers)

  claim spread(row.map(entry => entry.item.center_y(tilt))) == axis.spread_of(number)

  row_follows_band(row, items, axis, number, tilt)
  bands.ends_are_exact(axis, centers, number)
}
