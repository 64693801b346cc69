// A large value mustn't be read over and over, which would take quadratic time.

import ragged { Extent, Item }
import tasks

const count = 100_000
const large_size = 1_000_000

// Each call here takes some 20 ms, or over 10 s if it reads a large value for each item.
const limits = tasks.Limits { cpu: :total(2s) }

fn main() {
  // The items are in order, but for one near the end. The last one is large.
  items = List.filled_by(count, at => Item {
    value: List.filled(
      if at == count - 1 { large_size } else { 1 },
      if at == count - 2 { -1.0 } else { F64(at) },
    ),
    x: Extent.between(0, 9),
    y: Extent.between(0, 9),
  })

  _ = tasks.isolated(limits: limits, () => ragged.rows(items, 0)) catch stop {
    panic("a large value at a crowded spot: {stop}")
  }
}
