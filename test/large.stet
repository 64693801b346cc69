// Lays out a million items in each of several shapes. Most are shapes on which a simpler method
// takes quadratic time or memory, and so wouldn't finish.

import ragged { Extent, Grid, Item }
import random

const side = 1000
const count = side * side

// Lays out items that have these centers, in a random order, and checks the grid's size.
fn lay_out(
  name: Str,
  center_of: fn(Int) -> (Int, Int),
  grid_of: fn([Item<Int>]) -> Grid<Int>,
  rows: Int,
  columns: Int,
) {
  var items = List.filled_by(count, number => {
    (x, y) = center_of(number)
    Item { value: number, x: Extent.between(x - 4, x + 4), y: Extent.between(y - 4, y + 4) }
  })

  var rng = random.new(1)
  rng.shuffle(edit items)

  start = Clock.monotonic()
  grid = grid_of(items)
  Console.print("{name}: {(Clock.monotonic() - start).ms()} ms")

  if (grid.rows.size, grid.column_count) != (rows, columns) {
    panic("{name} made {grid.rows.size} rows and {grid.column_count} columns")
  }

  // In each shape, the items are numbered in reading order.
  var next = 0
  for row in grid.rows {
    for entry in row {
      if entry.item.value != next { panic("{name} has {entry.item.value} in place of {next}") }
      next += 1
    }
  }

  if next != count { panic("{name} gave back {next} items") }
}

fn main() {
  lay_out(
    "a ragged table",
    n => (n % side * 50 + n % 7, n / side * 20 + n % 5),
    items => ragged.grid(items, 6, 6),
    rows: side,
    columns: side,
  )
  lay_out(
    "a tilted table",
    n => (n % side * 50 - n / side * 4, n / side * 20 + n % side * 10),
    items => ragged.grid(items, 0, 0, tilt: 200),
    rows: side,
    columns: side,
  )
  lay_out("one spot", _ => (0, 0), items => ragged.grid(items, 0, 0), rows: 1, columns: 1)
  lay_out("a diagonal", n => (n, n), items => ragged.grid(items, 0, 0), rows: count, columns: count)
  lay_out(
    "even gaps",
    n => (n, n),
    items => ragged.grid(items, side - 1, side - 1),
    rows: side,
    columns: side,
  )

  // Each gap is wider than the last, so each split only takes off the last item.
  growing = count / 2
  tolerance = growing * (growing + 1) / 2
  lay_out(
    "growing gaps",
    n => (0, n * (n + 1) / 2),
    items => ragged.grid(items, tolerance, tolerance),
    rows: count - growing,
    columns: 1,
  )

  // Nothing is too tall at this tolerance, so the capacity makes every split.
  loose = count * count
  lay_out(
    "even gaps, in fours",
    n => (0, n),
    items => ragged.grid(items, loose, loose, capacity: 4),
    rows: count / 4,
    columns: 1,
  )
  lay_out(
    "growing gaps, in fours",
    n => (0, n * (n + 1) / 2),
    items => ragged.grid(items, loose, loose, capacity: 4),
    rows: count - 3,
    columns: 1,
  )
  lay_out(
    "level lines, too full",
    n => (n % side, n / side),
    items => ragged.grid(items, loose, loose, capacity: 1),
    rows: side,
    columns: 1,
  )
  lay_out(
    "shrinking gaps, half in one row",
    n => (0, n * count - n * (n + 1) / 2 + n),
    items => ragged.grid(items, loose, loose, capacity: count / 2),
    rows: count / 2 + 1,
    columns: 1,
  )
}
