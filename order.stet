// The order within a row: by where the items sit, and at the very same spot by their values.

part of ragged

// An item that's being sorted. It goes last at its spot if its value holds a NaN, since comparing
// that value would make the whole sort inconsistent. `source` is its index before the sort.
type Marked<T> { item: Item<T>, goes_last: Bool, source: ProofOnly<Int> }

fn Marked.new(take item: Item<T>, source: Int) -> Marked<T> {
  Marked { item, goes_last: false, source: proof_only(source) }
}

fn read_across<T: Ordered + Copy>(row: [Item<T>], row_bands: Bands) -> List<RowEntry<T>> {
  claim is_permutation(items_of(result), row)
  claim items_of(result).sorted(reads_before) and keeps_ties(items_of(result), row, reads_before)
  claim every entry in result { entry.straddles_rows == straddles(entry.item.y, row_bands) }

  var marked = sorted_by_place(row)
  mark_nans(edit marked)

  spec placed = marked
  proof order_is_valid(placed)
  marked.sort_with(goes_before)
  proof marks_give_order(marked, placed)
  proof sort_follows_input(marked, placed, row, goes_before)
  proof ties_are_kept(marked, row)

  entries = marked.map(mark => RowEntry {
    item: mark.item,
    straddles_rows: straddles(mark.item.y, row_bands),
  })

  prove identical(items_of(entries), unmarked(marked))
  entries
}

fn sorted_by_place<T: Ordered + Copy>(row: [Item<T>]) -> List<Marked<T>> {
  claim unmarked(result).sorted(sits_before) and follow_input(result, row)

  var placed = List.filled_by(row.size, at => Marked.new(row[at], at))
  spec given = placed
  prove identical(sources_of(given), range_list(0, row.size))
  placed.sort_with((a, b) => sits_before(a.item, b.item))

  // Items that tie are at one spot, so this stable sort leaves them in the input's order.
  proof sort_follows_input(placed, given, row, (a, b) => sits_before(a.item, b.item))
  placed
}

// Looking for a NaN reads the whole value, so it's done once, and only where values are compared.
fn mark_nans<T: Ordered + Copy>(edit placed: [Marked<T>]) {
  claim identical(unmarked(placed), unmarked(old placed))
  claim identical(sources_of(placed), sources_of(old placed))
  claim if unmarked(placed).sorted(sits_before) { are_marked_well(placed) } by {
    marks_are_enough(placed)
  }

  for at in 0..placed.size {
    placed[at].goes_last = shares_spot(placed, at) and holds_nan(placed[at].item.value)
  }
}

// Only items at the very same spot tie.
fn sits_before<T>(a: Item<T>, b: Item<T>) -> Bool {
  if a.x.center() != b.x.center() { return a.x.center() < b.x.center() }
  if a.y.center() != b.y.center() { return a.y.center() < b.y.center() }
  if a.x.start != b.x.start { return a.x.start < b.x.start }
  a.y.start < b.y.start
}

fn goes_before<T: Ordered>(a: Marked<T>, b: Marked<T>) -> Bool {
  if not are_at_one_spot(a.item, b.item) { return sits_before(a.item, b.item) }
  not a.goes_last and (b.goes_last or a.item.value < b.item.value)
}

fn are_at_one_spot<T>(a: Item<T>, b: Item<T>) -> Bool { a.x == b.x and a.y == b.y }

// The items are sorted by where they sit, so those at one spot are next to each other.
fn shares_spot<T>(placed: [Marked<T>], at: Size) -> Bool {
  require at < placed.size

  (at > 0 and are_at_one_spot(placed[at - 1].item, placed[at].item))
    or (at + 1 < placed.size and are_at_one_spot(placed[at].item, placed[at + 1].item))
}

fn holds_nan<T: Equal>(value: T) -> Bool { value != value }

// The order that the two sorts give. As code, it would read a large value for each comparison.
spec fn reads_before<T: Ordered + Copy>(a: Item<T>, b: Item<T>) -> Bool {
  if a.x != b.x or a.y != b.y { return sits_before(a, b) }
  a.value == a.value and (b.value != b.value or a.value < b.value)
}
