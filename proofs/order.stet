// Why sorting a row by place, and then by its marks, gives the order that `reads_before` defines.

part of ragged

spec fn unmarked<T: Copy>(marked: [Marked<T>]) -> List<Item<T>> { marked.map(mark => mark.item) }

// True if the marks put any two of these items in the right order.
spec fn are_marked_well<T: Ordered + Copy>(marked: [Marked<T>]) -> Bool {
  every a in marked {
    every b in marked { goes_before(a, b) == reads_before(a.item, b.item) }
  }
}

// An item that's alone at its spot needs no mark.
proof fn marks_are_enough<T: Ordered + Copy>(marked: [Marked<T>]) {
  require unmarked(marked).sorted(sits_before)
  require every at, mark in marked {
    mark.goes_last == (shares_spot(marked, at) and holds_nan(mark.item.value))
  }

  claim are_marked_well(marked)

  prove every right in 0..marked.size {
    every left in 0..right {
      if are_at_one_spot(marked[left].item, marked[right].item) {
        shares_spot(marked, left) and shares_spot(marked, right)
      }
    }
  }
}

proof fn order_is_valid<T: Ordered + Copy>(marked: [Marked<T>]) {
  require are_marked_well(marked)

  claim is_strict_weak_order(marked, goes_before)
}

proof fn marks_give_order<T: Ordered + Copy>(sorted: [Marked<T>], marked: [Marked<T>]) {
  require are_marked_well(marked), sorted.sorted(goes_before), is_permutation(sorted, marked)

  claim unmarked(sorted).sorted(reads_before)
}

spec fn sources_of<T: Copy>(marked: [Marked<T>]) -> List<Int> { marked.map(mark => mark.source) }

// True if these are the row's items, and those that tie haven't changed places.
spec fn follow_input<T: Ordered + Copy>(marked: [Marked<T>], row: [Item<T>]) -> Bool {
  is_permutation(sources_of(marked), range_list(0, row.size))
    and (every mark in marked {
      0 <= mark.source < row.size and identical(mark.item, row[mark.source])
    })
    and every right in 0..marked.size {
      every left in 0..right {
        marked[left].source < marked[right].source
          or not are_tied(marked[left].item, marked[right].item, reads_before)
      }
    }
}

proof fn sort_follows_input<T: Ordered + Copy>(
  sorted: [Marked<T>],
  marked: [Marked<T>],
  row: [Item<T>],
  before: fn(Marked<T>, Marked<T>) -> Bool,
) {
  require follow_input(marked, row), keeps_ties(sorted, marked, before)
  require every a in marked {
    every b in marked {
      if are_tied(a.item, b.item, reads_before) { are_tied(a, b, before) }
    }
  }

  claim follow_input(sorted, row)
}

proof fn ties_are_kept<T: Ordered + Copy>(marked: [Marked<T>], row: [Item<T>]) {
  require follow_input(marked, row)

  claim keeps_ties(unmarked(marked), row, reads_before)

  keeps_ties_by_indexes(unmarked(marked), row, sources_of(marked), reads_before)
}
