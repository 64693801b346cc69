// A program that cites each public law, which slow/importer.sh proves in a new project.

must not panic

import local/ragged { Capacity, Extent, Item, Tilt, Tolerance }

// A type that the package has never seen.
pub data Word { text: Text, page: Int }

Word is Ordered

pub fn read_all(items: [Item<(Word, F64)>], down: Tolerance) -> List<Item<(Word, F64)>> {
  claim is_permutation(result, items)

  ragged.rows(items, down).flat_map(row => row.map(entry => entry.item))
}

pub fn read_form(items: [Item<(Word, F64)>], capacity: Capacity) -> List<Item<(Word, F64)>> {
  claim is_permutation(result, items)

  ragged.rows(items, 5, capacity: capacity).flat_map(row => row.map(entry => entry.item))
}

// A caller that gives no tilt can state the rules in its own words, with no straightening in them.
pub proof fn rows_fit_and_go_right(items: [Item<Word>], down: Tolerance) {
  claim every row in ragged.rows(items, down) {
    every right, b in row {
      every a in row[..right] {
        (a.item.y.start + a.item.y.end) - (b.item.y.start + b.item.y.end) <= 2 * down
          and a.item.x.start + a.item.x.end <= b.item.x.start + b.item.x.end
      }
    }
  }
}

pub proof fn only_level_rows_are_too_full(items: [Item<Word>], most: Capacity) {
  claim every row in ragged.rows(items, 5, capacity: most) {
    row.size <= most or every entry in row {
      entry.item.y.start + entry.item.y.end == row[0].item.y.start + row[0].item.y.end
    }
  }
}

pub proof fn ignores_order(
  items: [Item<Word>],
  shuffled: [Item<Word>],
  down: Tolerance,
  across: Tolerance,
) {
  require is_permutation(shuffled, items)

  claim identical(ragged.rows(shuffled, down), ragged.rows(items, down))
  claim identical(ragged.grid(shuffled, down, across), ragged.grid(items, down, across))

  ragged.rows_ignore_order(items, shuffled, down)
  ragged.grid_ignores_order(items, shuffled, down, across)
}

// The condition for a shift, in the importer's own words.
spec fn are_moved(items: [Item<Word>], moved: [Item<Word>], dx: Int, dy: Int) -> Bool {
  moved.size == items.size and every at, item in items {
    moved[at].value == item.value
      and is_moved(item.x, moved[at].x, dx)
      and is_moved(item.y, moved[at].y, dy)
  }
}

spec fn is_moved(extent: Extent, moved: Extent, shift: Int) -> Bool {
  moved.start == extent.start + shift and moved.end == extent.end + shift
}

pub proof fn ignores_shift(
  items: [Item<Word>],
  moved: [Item<Word>],
  dx: Int,
  dy: Int,
  down: Tolerance,
  across: Tolerance,
) {
  require are_moved(items, moved, dx, dy)

  claim ragged.rows(moved, down).size == ragged.rows(items, down).size
  claim ragged.grid(moved, down, across).column_count
    == ragged.grid(items, down, across).column_count

  ragged.rows_ignore_shift(items, moved, dx, dy, down)
  ragged.grid_ignores_shift(items, moved, dx, dy, down, across)
}

pub proof fn ignores_order_at_a_tilt(items: [Item<Word>], shuffled: [Item<Word>], tilt: Tilt) {
  require is_permutation(shuffled, items)

  claim identical(ragged.rows(shuffled, 5, tilt), ragged.rows(items, 5, tilt))
  claim identical(ragged.grid(shuffled, 5, 9, tilt), ragged.grid(items, 5, 9, tilt))
  claim ragged.find_tilt(shuffled, 5, 100) == ragged.find_tilt(items, 5, 100)

  ragged.found_tilt_ignores_order(items, shuffled, 5, 100)
  ragged.tilted_rows_ignore_order(items, shuffled, 5, tilt)
  ragged.tilted_grid_ignores_order(items, shuffled, 5, 9, tilt)
}

pub proof fn ignores_shift_at_a_tilt(
  items: [Item<Word>],
  moved: [Item<Word>],
  dx: Int,
  dy: Int,
  tilt: Tilt,
) {
  require are_moved(items, moved, dx, dy)

  claim ragged.rows(moved, 5, tilt).size == ragged.rows(items, 5, tilt).size
  claim ragged.grid(moved, 5, 9, tilt).column_count == ragged.grid(items, 5, 9, tilt).column_count
  claim ragged.find_tilt(moved, 5, 100) == ragged.find_tilt(items, 5, 100)

  ragged.found_tilt_ignores_shift(items, moved, dx, dy, 5, 100)
  ragged.tilted_rows_ignore_shift(items, moved, dx, dy, 5, tilt)
  ragged.tilted_grid_ignores_shift(items, moved, dx, dy, 5, 9, tilt)
}

pub proof fn ignores_order_with_a_capacity(
  items: [Item<Word>],
  shuffled: [Item<Word>],
  tilt: Tilt,
  most: Capacity,
) {
  require is_permutation(shuffled, items)

  claim identical(ragged.rows(shuffled, 5, tilt, most), ragged.rows(items, 5, tilt, most))
  claim identical(ragged.grid(shuffled, 5, 9, tilt, most), ragged.grid(items, 5, 9, tilt, most))

  ragged.capped_rows_ignore_order(items, shuffled, 5, tilt, most)
  ragged.capped_grid_ignores_order(items, shuffled, 5, 9, tilt, most)
}

pub proof fn ignores_shift_with_a_capacity(
  items: [Item<Word>],
  moved: [Item<Word>],
  dx: Int,
  dy: Int,
  tilt: Tilt,
  most: Capacity,
) {
  require are_moved(items, moved, dx, dy)

  claim ragged.rows(moved, 5, tilt, most).size == ragged.rows(items, 5, tilt, most).size
  claim ragged.grid(moved, 5, 9, tilt, most).column_count
    == ragged.grid(items, 5, 9, tilt, most).column_count

  ragged.capped_rows_ignore_shift(items, moved, dx, dy, 5, tilt, most)
  ragged.capped_grid_ignores_shift(items, moved, dx, dy, 5, 9, tilt, most)
}

pub proof fn ignores_ample_capacity(items: [Item<Word>], tilt: Tilt) {
  require every row in ragged.rows(items, 5, tilt) { row.size <= 4 }

  claim identical(ragged.rows(items, 5, tilt, 4), ragged.rows(items, 5, tilt))
  claim identical(ragged.grid(items, 5, 9, tilt, 4), ragged.grid(items, 5, 9, tilt))

  ragged.rows_ignore_ample_capacity(items, 5, tilt, 4)
  ragged.grid_ignores_ample_capacity(items, 5, 9, tilt, 4)
}

pub proof fn finds_fewest_rows(items: [Item<Word>], tilt: Tilt) {
  spec found = ragged.find_tilt(items, 5, 200)

  claim ragged.rows(items, 5, found).size <= ragged.rows(items, 5, tilt).size

  ragged.found_tilt_is_best(items, 5, 200, tilt)
}

pub fn tilt_of(items: [Item<(Word, F64)>]) -> Tilt { ragged.find_tilt(items, 5, 100) }

fn main() {
  Console.print("{read_all([], 0).size} {ragged.grid<Word>([], 0, 0).cell(0, 0).size}")
  Console.print("{tilt_of([])} {read_form([], 4).size}")
}
