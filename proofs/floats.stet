// The steps behind laws/floats.stet.

part of ragged

// Keeps just one NaN and one zero, so that items which tie become identical.
spec fn canonical(item: Item<F64>) -> Item<F64> {
  value = if item.value.is_nan() { 0.0 / 0.0 } else if item.value == 0.0 { 0.0 } else { item.value }
  Item { ..item, value }
}

proof fn float_row_ignores_order(
  row: [RowEntry<F64>],
  other: [RowEntry<F64>],
  items: [Item<F64>],
  shuffled: [Item<F64>],
  axis: Bands,
  number: Int,
  tilt: Tilt,
) {
  require is_permutation(shuffled, items)
  require is_row(row, items, axis, number, tilt), is_row(other, shuffled, axis, number, tilt)

  claim are_alike(row, other)

  sorts_agree(items_of(row), items_of(other), tilt)
}

proof fn sorts_agree(a: [Item<F64>], b: [Item<F64>], tilt: Tilt) {
  require is_permutation(a, b), is_in_order(a, tilt), is_in_order(b, tilt)

  claim a.size == b.size and every at, item in a { identical(canonical(item), canonical(b[at])) }

  // With no ties left between different items, there's only one sorted order.
  permutation_sorted(
    a.map(item => canonical(item)),
    b.map(item => canonical(item)),
    (left, right) => reads_before(left, right, tilt),
  )
}

proof fn columns_follow_extents(
  row: [GridEntry<F64>],
  other: [GridEntry<F64>],
  plain: [RowEntry<F64>],
  other_plain: [RowEntry<F64>],
  axis: Bands,
  tilt: Tilt,
) {
  require has_same_items(row, plain),
    has_same_items(other, other_plain),
    are_alike(plain, other_plain)
  require every entry in row { is_placed_by(entry, axis, tilt) }, flags_shared_cells(row)
  require every entry in other { is_placed_by(entry, axis, tilt) }, flags_shared_cells(other)

  claim have_same_columns(row, other)
}
