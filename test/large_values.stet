// A large value mustn't be read over and over, which would take quadratic time.

import ragged { Extent, Item }
import random
import tasks

const count = 50_000
const large_size = 1_000_000

// Each call here takes some 20 ms, or over 10 s if it reads a large value for each item.
const limits = tasks.Limits { cpu: :total(2s) }

fn expect_quick<T: Ordered + Copy>(name: Str, items: [Item<T>]) {
  size = tasks.isolated(limits: limits, () => ragged.grid(items, 0, 0).rows[0].size) catch stop {
    panic("{name}: {stop}")
  }

  if size != count { panic("{name} gave back {size} items") }
}

// How often a sort compares one item depends on the order that it's given.
type Order = rising | falling | shuffled | two_batches | early_greatest | late_least

fn numbers_in(order: Order) -> List<Int> {
  var numbers = List.filled_by(count, at => at), rng = random.new(1)
  match order {
    :rising => {}
    :falling => numbers.reverse()
    :shuffled => rng.shuffle(edit numbers)
    :two_batches => numbers = numbers[count / 2..] + numbers[..count / 2]
    :early_greatest => numbers[1] = count
    :late_least => numbers[count - 2] = -1
  }

  numbers
}

// All the items are at one spot, and one has a large value.
fn crowd_one_spot(order: Order, large_at: Int, ending: F64) {
  spot = Extent.between(0, 9)
  var items = numbers_in(order).map(n => Item { value: List.filled(1, F64(n)), x: spot, y: spot })
  items[large_at].value.grow_by(large_size, 0.0)
  items[large_at].value.push(ending)
  expect_quick("{order}, with a large value at {large_at} that ends in {ending}", items)
}

// Each value refers to the whole page, but only two items are at the same spot.
fn share_one_page() {
  page = Frozen.of(List.filled(large_size, 0.0))
  var items = List.filled_by(count, at => {
    Item { value: (at, page), x: Extent.between(at, at), y: Extent.between(0, 9) }
  })

  items[1].x = items[0].x
  expect_quick("a shared page", items)
}

fn main() {
  share_one_page()
  for order in Order.all {
    for large_at in [0, 1, count / 2, count - 2, count - 1] {
      for ending in [0.0, 0.0 / 0.0] { crowd_one_spot(order, large_at, ending) }
    }
  }
}
