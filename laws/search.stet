// The laws about the tilt that's found.

part of ragged

// No other tilt within the limit gives fewer rows. One that gives as many doesn't have less spread,
// one that ties there too isn't nearer 0, and one that's as near isn't greater.
pub proof fn found_tilt_is_best<T: Ordered + Copy>(
  items: [Item<T>],
  tolerance: Tolerance,
  limit: TiltLimit,
  other: Tilt,
) {
  require -limit <= other <= limit

  spec found = find_tilt(items, tolerance, limit)
  spec found_rows = rows(items, tolerance, found)
  spec other_rows = rows(items, tolerance, other)

  claim found_rows.size <= other_rows.size
  claim if found_rows.size == other_rows.size {
    (sum_of_spreads(found_rows, found), found.abs(), -found)
      <= (sum_of_spreads(other_rows, other), other.abs(), -other)
  }

  // The search only measures bands, whose spreads are those of the rows that they make.
  spreads_add_up(found_rows, items, tolerance, found)
  spreads_add_up(other_rows, items, tolerance, other)  // So it is at the other tilt.
}

// Shuffling the input doesn't change the tilt that's found, whatever the values are.
pub proof fn found_tilt_ignores_order<T: Copy>(
  items: [Item<T>],
  shuffled: [Item<T>],
  tolerance: Tolerance,
  limit: TiltLimit,
) {
  require is_permutation(shuffled, items)

  spec before = find_tilt(items, tolerance, limit)
  spec after = find_tilt(shuffled, tolerance, limit)

  claim after == before

  rank_ignores_order(items, shuffled, tolerance, before)
  rank_ignores_order(items, shuffled, tolerance, after)
}

// Nor does shifting every item by the same amount.
pub proof fn found_tilt_ignores_shift<T: Copy>(
  items: [Item<T>],
  moved: [Item<T>],
  dx: i128,
  dy: i128,
  tolerance: Tolerance,
  limit: TiltLimit,
) {
  require are_shifted(items, moved, dx, dy)

  spec before = find_tilt(items, tolerance, limit)
  spec after = find_tilt(moved, tolerance, limit)

  claim after == before

  rank_ignores_shift(items, moved, dx, dy, tolerance, before)
  rank_ignores_shift(items, moved, dx, dy, tolerance, after)
}

spec fn sum_of_spreads<T: Copy>(found: [List<RowEntry<T>>], tilt: Tilt) -> Int {
  found.sum(row => spread(row.map(entry => entry.item.center_y(tilt))))
}

spec fn spread(centers: [Position]) -> Int { (centers.max() else 0) - (centers.min() else 0) }
