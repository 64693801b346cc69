// Why sorting a row by place, and then by its marks, gives the order that `reads_before` defines.

part of ragged

// An item that's alone at its spot needs no mark.
proof fn marks_are_enough<T: Ordered + Copy>(marked: [Marked<T>], tilt: Tilt) {
  require unmarked(marked).sorted((a, b) => sits_before(a, b, tilt))
  require every at, mark in marked {
    mark.goes_last == (shares_spot(marked, at) and holds_nan(mark.item.value))
  }

  claim are_marked_well(marked, tilt)

  prove every right in 0..marked.size {
    every left in 0..right {
      if are_at_one_spot(marked[left].item, marked[right].item) {
        shares_spot(marked, left) and shares_spot(marked, right)
      }
    }
  }
}

proof fn order_is_valid<T: Ordered + Copy>(marked: [Marked<T>], tilt: Tilt) {
  require are_marked_well(marked, tilt)

  claim is_strict_weak_order(marked, (a, b) => goes_before(a, b, tilt))
}

proof fn marks_give_order<T: Ordered + Copy>(sorted: [Marked<T>], marked: [Marked<T>], tilt: Tilt) {
  require are_marked_well(marked, tilt),
    sorted.sorted((a, b) => goes_before(a, b, tilt)),
    is_permutation(sorted, marked)

  claim is_in_order(unmarked(sorted), tilt)
}

proof fn sort_follows_input<T: Ordered + Copy>(
  sorted: [Marked<T>],
  marked: [Marked<T>],
  row: [Item<T>],
  before: fn(Marked<T>, Marked<T>) -> Bool,
  tilt: Tilt,
) {
  require follow_input(marked, row, tilt), keeps_ties(sorted, marked, before)
  require every a in marked {
    every b in marked {
      if read_as_tied(a.item, b.item, tilt) { are_tied(a, b, before) }
    }
  }

  claim follow_input(sorted, row, tilt)
}

proof fn ties_are_kept<T: Ordered + Copy>(marked: [Marked<T>], row: [Item<T>], tilt: Tilt) {
  require follow_input(marked, row, tilt)

  claim keeps_reading_ties(unmarked(marked), row, tilt)

  keeps_ties_by_indexes(
    unmarked(marked),
    row,
    sources_of(marked),
    (a, b) => reads_before(a, b, tilt),
  )
}
