// The terms for claims about sorting a row.

part of ragged

// The order that the two sorts give. As code, it would read a large value for each comparison.
spec fn reads_before<T: Ordered + Copy>(a: Item<T>, b: Item<T>, tilt: Tilt) -> Bool {
  if a.x != b.x or a.y != b.y { return sits_before(a, b, tilt) }
  a.value == a.value and (b.value != b.value or a.value < b.value)
}

spec fn is_in_order<T: Ordered + Copy>(items: [Item<T>], tilt: Tilt) -> Bool {
  items.sorted((a, b) => reads_before(a, b, tilt))
}

spec fn keeps_reading_ties<T: Ordered + Copy>(
  items: [Item<T>],
  given: [Item<T>],
  tilt: Tilt,
) -> Bool {
  keeps_ties(items, given, (a, b) => reads_before(a, b, tilt))
}

spec fn unmarked<T: Copy>(marked: [Marked<T>]) -> List<Item<T>> { marked.map(mark => mark.item) }

spec fn sources_of<T: Copy>(marked: [Marked<T>]) -> List<Int> { marked.map(mark => mark.source) }

// True if the marks put any two of these items in the right order.
spec fn are_marked_well<T: Ordered + Copy>(marked: [Marked<T>], tilt: Tilt) -> Bool {
  every a in marked {
    every b in marked {
      goes_before(a, b, tilt) == reads_before(a.item, b.item, tilt)
    }
  }
}

spec fn read_as_tied<T: Ordered + Copy>(item: Item<T>, other: Item<T>, tilt: Tilt) -> Bool {
  are_tied(item, other, (a, b) => reads_before(a, b, tilt))
}

// True if these are the row's items, and those that tie haven't changed places.
spec fn follow_input<T: Ordered + Copy>(marked: [Marked<T>], row: [Item<T>], tilt: Tilt) -> Bool {
  is_permutation(sources_of(marked), range_list(0, row.size))
    and (every mark in marked {
      0 <= mark.source < row.size and identical(mark.item, row[mark.source])
    })
    and every right in 0..marked.size {
      every left in 0..right {
        marked[left].source < marked[right].source
          or not read_as_tied(marked[left].item, marked[right].item, tilt)
      }
    }
}
