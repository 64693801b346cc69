// The order within a row: by where the items sit, and at the very same spot by their values.

part of ragged

// An item that's being sorted. It goes last at its spot if its value holds a NaN, since comparing
// that value would make the whole sort inconsistent. `source` is its index before the sort.
type Marked<T> { item: Item<T>, goes_last: Bool, source: ProofOnly<Int> }

fn Marked.new(take item: Item<T>, source: Int) -> Marked<T> {
  Marked { item, goes_last: false, source: proof_only(source) }
}

// `number` is the band that the row's items are in, which saves looking it up for each.
fn read_across<T: Ordered + Copy>(
  row: [Item<T>],
  row_bands: Bands,
  number: Size,
  tilt: Tilt,
) -> List<RowEntry<T>> {
  claim is_permutation(items_of(result), row)
  claim is_in_order(items_of(result), tilt) and keeps_reading_ties(items_of(result), row, tilt)
  claim if every item in row { row_bands.index_of(item.center_y(tilt)) == number } {
    every entry in result {
      entry.straddles_rows == straddles(entry.item.center_y(tilt), entry.item.y, row_bands)
    }
  }

  var marked = sorted_by_place(row, tilt)
  mark_nans(edit marked, tilt)

  spec placed = marked
  proof order_is_valid(placed, tilt)
  marked.sort_with((a, b) => goes_before(a, b, tilt))
  proof marks_give_order(marked, placed, tilt)
  proof sort_follows_input(marked, placed, row, (a, b) => goes_before(a, b, tilt), tilt)
  proof ties_are_kept(marked, row, tilt)

  entries = marked.map(mark => RowEntry {
    item: mark.item,
    straddles_rows: overruns(mark.item.center_y(tilt), mark.item.y, row_bands, number),
  })

  prove identical(items_of(entries), unmarked(marked))
  entries
}

fn sorted_by_place<T: Ordered + Copy>(row: [Item<T>], tilt: Tilt) -> List<Marked<T>> {
  claim unmarked(result).sorted((a, b) => sits_before(a, b, tilt))
    and follow_input(result, row, tilt)

  var placed = List.filled_by(row.size, at => Marked.new(row[at], at))
  spec given = placed
  prove identical(sources_of(given), range_list(0, row.size))
  placed.sort_with((a, b) => sits_before(a.item, b.item, tilt))

  // Items that tie are at one spot, so this stable sort leaves them in the input's order.
  proof sort_follows_input(placed, given, row, (a, b) => sits_before(a.item, b.item, tilt), tilt)
  placed
}

// Looking for a NaN reads the whole value, so it's done once, and only where values are compared.
fn mark_nans<T: Ordered + Copy>(edit placed: [Marked<T>], tilt: Tilt) {
  claim identical(unmarked(placed), unmarked(old placed))
  claim identical(sources_of(placed), sources_of(old placed))
  claim if unmarked(placed).sorted((a, b) => sits_before(a, b, tilt)) {
    are_marked_well(placed, tilt)
  } by {
    marks_are_enough(placed, tilt)
  }

  for at in 0..placed.size {
    placed[at].goes_last = shares_spot(placed, at) and holds_nan(placed[at].item.value)
  }
}

// Only items at the very same spot tie.
fn sits_before<T>(a: Item<T>, b: Item<T>, tilt: Tilt) -> Bool {
  // This gives the same order as the general case, which takes up to 70% longer on long rows.
  if tilt == 0 {
    if a.x.twice_center() != b.x.twice_center() { return a.x.twice_center() < b.x.twice_center() }
  } else if a.center_x(tilt) != b.center_x(tilt) {
    return a.center_x(tilt) < b.center_x(tilt)
  }

  // Where straightened centers have the same x, the higher one was higher to begin with.
  if a.y.twice_center() != b.y.twice_center() { return a.y.twice_center() < b.y.twice_center() }
  if a.x.start != b.x.start { return a.x.start < b.x.start }
  a.y.start < b.y.start
}

fn goes_before<T: Ordered>(a: Marked<T>, b: Marked<T>, tilt: Tilt) -> Bool {
  if not are_at_one_spot(a.item, b.item) { return sits_before(a.item, b.item, tilt) }
  not a.goes_last and (b.goes_last or a.item.value < b.item.value)
}

fn are_at_one_spot<T>(a: Item<T>, b: Item<T>) -> Bool { a.x == b.x and a.y == b.y }

// The items are sorted by where they sit, so those at one spot are next to each other.
fn shares_spot<T>(placed: [Marked<T>], at: Size) -> Bool {
  require at < placed.size

  (at > 0 and are_at_one_spot(placed[at - 1].item, placed[at].item))
    or (at + 1 < placed.size and are_at_one_spot(placed[at].item, placed[at + 1].item))
}

fn holds_nan<T: Equal>(value: T) -> Bool { value != value }
