// Lays out a million items in each of several shapes. Most are shapes on which a simpler method
// takes quadratic time or memory, and so wouldn't finish.

import ragged { Extent, Item }
import random

const side = 1000
const count = side * side

// Lays out items that have these centers, in a random order, and checks the grid's size.
fn lay_out(
  name: Str,
  center_of: fn(Int) -> (Int, Int),
  tolerance: Size,
  rows: Int,
  columns: Int,
  tilt: ragged.Tilt = 0,
  capacity: ragged.Capacity? = none,
) {
  var items = List.filled_by(count, number => {
    (x, y) = center_of(number)
    Item { value: number, x: Extent.between(x - 4, x + 4), y: Extent.between(y - 4, y + 4) }
  })

  var rng = random.new(1)
  rng.shuffle(edit items)

  start = Clock.monotonic()
  grid = match capacity {
    some(given) => ragged.grid(items, tolerance, tolerance, tilt, given)
    none => ragged.grid(items, tolerance, tolerance, tilt)
  }

  Console.print("{name}: {(Clock.monotonic() - start).ms()} ms")

  if (grid.rows.size, grid.column_count) != (rows, columns) {
    panic("{name} made {grid.rows.size} rows and {grid.column_count} columns")
  }

  // In each shape, the items are numbered in reading order.
  var next = 0
  for row in grid.rows {
    for entry in row {
      if entry.item.value != next { panic("{name} has {entry.item.value} in place of {next}") }
      next += 1
    }
  }

  if next != count { panic("{name} gave back {next} items") }
}

fn main() {
  lay_out("a ragged table", n => (n % side * 50 + n % 7, n / side * 20 + n % 5), 6, side, side)
  lay_out(
    "a tilted table",
    n => (n % side * 50 - n / side * 4, n / side * 20 + n % side * 10),
    0,
    side,
    side,
    tilt: 200,
  )
  lay_out("one spot", _ => (0, 0), 0, 1, 1)
  lay_out("a diagonal", n => (n, n), 0, count, count)
  lay_out("even gaps", n => (n, n), side - 1, side, side)

  // Each gap is wider than the last, so each split only takes off the last item.
  growing = count / 2
  lay_out(
    "growing gaps",
    n => (0, n * (n + 1) / 2),
    growing * (growing + 1) / 2,
    count - growing,
    1,
  )

  // Nothing is too tall at this tolerance, so the capacity makes every split.
  loose = count * count
  lay_out("even gaps, in fours", n => (0, n), loose, count / 4, 1, capacity: 4)
  lay_out("growing gaps, in fours", n => (0, n * (n + 1) / 2), loose, count - 3, 1, capacity: 4)
  lay_out("level lines, too full", n => (n % side, n / side), loose, side, 1, capacity: 1)
  lay_out(
    "shrinking gaps, half in one row",
    n => (0, n * count - n * (n + 1) / 2 + n),
    loose,
    count / 2 + 1,
    1,
    capacity: count / 2,
  )
}
