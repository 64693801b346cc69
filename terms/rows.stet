// The terms for what `rows` promises its callers.

part of ragged

spec fn items_of<T: Copy>(row: [RowEntry<T>]) -> List<Item<T>> { row.map(entry => entry.item) }

spec fn is_level<T: Copy>(row: [RowEntry<T>], tilt: Tilt) -> Bool {
  every a in row {
    every b in row { straight_y(a.item, tilt) == straight_y(b.item, tilt) }
  }
}

spec fn reads_left_to_right<T: Copy>(row: [RowEntry<T>], tilt: Tilt) -> Bool {
  every right in 0..row.size {
    every left in 0..right {
      straight_x(row[left].item, tilt) <= straight_x(row[right].item, tilt)
    }
  }
}

spec fn breaks_ties<T: Ordered + Copy>(row: [RowEntry<T>], tilt: Tilt) -> Bool {
  every right in 0..row.size {
    every left in 0..right { breaks_tie(row[left].item, row[right].item, tilt) }
  }
}

// True if items whose centers have the same x go by the higher center, then the wider, then the
// taller, and then the lesser value. One that holds a NaN, and so isn't equal to itself, goes last.
spec fn breaks_tie<T: Ordered + Copy>(a: Item<T>, b: Item<T>, tilt: Tilt) -> Bool {
  if a.x == b.x and a.y == b.y {
    b.value != b.value or (a.value == a.value and not (b.value < a.value))
  } else if straight_x(a, tilt) == straight_x(b, tilt) {
    (straight_y(a, tilt), -length(a.x), -length(a.y))
      < (straight_y(b, tilt), -length(b.x), -length(b.y))
  }
}
