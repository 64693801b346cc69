// The terms for what `rows` promises its callers.

part of ragged

spec fn items_of<T: Copy>(row: [RowEntry<T>]) -> List<Item<T>> { row.map(entry => entry.item) }

spec fn fits_tolerance<T: Copy>(row: [RowEntry<T>], tolerance: Int, tilt: Tilt) -> Bool {
  every a in row {
    every b in row {
      straight_y(a.item, tilt) - straight_y(b.item, tilt) <= in_steps(tolerance)
    }
  }
}

// True if all the row's straightened centers are at one height.
spec fn is_level<T: Copy>(row: [RowEntry<T>], tilt: Tilt) -> Bool {
  every a in row {
    every b in row { straight_y(a.item, tilt) == straight_y(b.item, tilt) }
  }
}

// True if a row's centers are all above those of the rows after it.
spec fn read_top_to_bottom<T: Copy>(found: [List<RowEntry<T>>], tilt: Tilt) -> Bool {
  every lower in 0..found.size {
    every upper in 0..lower {
      every a in found[upper] {
        every b in found[lower] { straight_y(a.item, tilt) < straight_y(b.item, tilt) }
      }
    }
  }
}

spec fn reads_left_to_right<T: Copy>(row: [RowEntry<T>], tilt: Tilt) -> Bool {
  every right in 0..row.size {
    every left in 0..right {
      straight_x(row[left].item, tilt) <= straight_x(row[right].item, tilt)
    }
  }
}

spec fn breaks_ties<T: Ordered + Copy>(row: [RowEntry<T>], tilt: Tilt) -> Bool {
  every right in 0..row.size {
    every left in 0..right { breaks_tie(row[left].item, row[right].item, tilt) }
  }
}

// True if items whose centers have the same x go by the higher center, then the wider, then the
// taller, and then the lesser value. One that holds a NaN, and so isn't equal to itself, goes last.
spec fn breaks_tie<T: Ordered + Copy>(a: Item<T>, b: Item<T>, tilt: Tilt) -> Bool {
  if a.x == b.x and a.y == b.y {
    b.value != b.value or (a.value == a.value and not (b.value < a.value))
  } else if straight_x(a, tilt) == straight_x(b, tilt) {
    (straight_y(a, tilt), -length(a.x), -length(a.y))
      < (straight_y(b, tilt), -length(b.x), -length(b.y))
  }
}

// True if an entry of the row with this number reaches past a center in some other row.
spec fn reaches_another_row<T: Copy>(
  entry: RowEntry<T>,
  number: Int,
  found: [List<RowEntry<T>>],
  tilt: Tilt,
) -> Bool {
  any other in 0..found.size {
    other != number
      and found[other].any(
        b => reaches_past(entry.item.y, straight_y(b.item, tilt) - straight_y(entry.item, tilt))
      )
  }
}
