// The steps behind the rules in floats.stet.

part of ragged

// Keeps just one NaN and one zero, so that items which tie become identical.
spec fn canonical(item: Item<F64>) -> Item<F64> {
  value = if item.value.is_nan() { 0.0 / 0.0 } else if item.value == 0.0 { 0.0 } else { item.value }
  Item { ..item, value }
}

proof fn float_row_ignores_order(
  row: [RowEntry<F64>],
  other: [RowEntry<F64>],
  items: [Item<F64>],
  shuffled: [Item<F64>],
  axis: Bands,
  number: Int,
) {
  require is_permutation(shuffled, items)
  require is_row(row, items, axis, number), is_row(other, shuffled, axis, number)

  claim are_alike(row, other)

  prove is_permutation(items_of(row), items_of(other))

  sorts_agree(items_of(row), items_of(other))
}

proof fn canonical_keeps_order(a: Item<F64>, b: Item<F64>) {
  claim reads_before(canonical(a), canonical(b)) == reads_before(a, b)
  claim identical(canonical(a), canonical(b)) == not (reads_before(a, b) or reads_before(b, a))
}

proof fn canonical_stays_sorted(items: [Item<F64>]) {
  require items.sorted(reads_before)

  spec mapped = items.map(item => canonical(item))

  claim mapped.sorted(reads_before)
  claim every at in 1..mapped.size {
    reads_before(mapped[at - 1], mapped[at]) or identical(mapped[at - 1], mapped[at])
  } by {
    canonical_keeps_order(items[at - 1], items[at])
  }

  prove every i in 0..items.size {
    every j in 0..i { not reads_before(mapped[i], mapped[j]) }
  } by {
    canonical_keeps_order(items[i], items[j])
  }
}

proof fn sorts_agree(a: [Item<F64>], b: [Item<F64>]) {
  require is_permutation(a, b), a.sorted(reads_before), b.sorted(reads_before)

  claim a.size == b.size and every at, item in a { identical(canonical(item), canonical(b[at])) }

  permutation_map(a, b, item => canonical(item))
  canonical_stays_sorted(a)
  canonical_stays_sorted(b)
  permutation_sorted(a.map(item => canonical(item)), b.map(item => canonical(item)), reads_before)
}
