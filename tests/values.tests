// Values decide the order of items that have the very same extents. These are the awkward ones.

import ragged { Extent, Item }
import random

const nan = 0.0 / 0.0

data Reading { id: Int, amounts: List<F64> }

Reading is Ordered

// Puts the values at one spot, and returns them as `rows` or as `grid` reads them.
fn read_at_one_spot<T: Ordered + Copy + Owned>(values: [T], as_grid: Bool) -> List<T> {
  items = values.map(value => Item { value, x: Extent.between(0, 9), y: Extent.between(0, 9) })
  if as_grid {
    ragged.grid(items, 0, 0).cell(0, 0).map(entry => entry.item.value)
  } else {
    ragged.rows(items, 0)[0].map(entry => entry.item.value)
  }
}

fn bits_of(values: [F64]) -> List<u64> { values.map(value => value.bits()) }

test "NaNs go last in the input's order, and the other values ignore a shuffle" (
  seed: u16,
  as_grid: Bool,
) {
  // Short lists and long ones are sorted in different ways.
  for count in [1, 4, 100] {
    numbers = [-F64.infinity()] + List.filled_by(count, n => F64(n / 2) - 9.5) + [F64.infinity()]

    // These differ in their bits, and every other one has its sign set.
    nans = List.filled_by(count, n => F64.from_bits((u64(n % 2) << 63) | (0x7ff8 << 48) | u64(n)))

    var shuffled = numbers + nans, rng = random.new(seed)
    rng.shuffle(edit shuffled)
    expect bits_of(read_at_one_spot(shuffled, as_grid))
      == bits_of(numbers + shuffled.filter(value => value.is_nan()))
  }
}

test "a value with a NaN inside goes last, even if an earlier part would put it first" {
  as_grid = each(false, true)
  pairs = [(2, nan), (4, 0.5), (1, nan), (3, 0.5)]
  expect read_at_one_spot(pairs, as_grid).map(pair => pair.0) == [3, 4, 2, 1]
  expect read_at_one_spot(pairs.reversed(), as_grid).map(pair => pair.0) == [3, 4, 1, 2]

  readings = pairs.map(((id, amount)) => Reading { id, amounts: [1.0, amount] })
  expect read_at_one_spot(readings, as_grid).map(reading => reading.id) == [3, 4, 2, 1]
}

test "0.0 and -0.0 stay in the input's order" (seed: u16, as_grid: Bool) {
  for count in [2, 100] {
    var shuffled = List.filled_by(count, n => if n % 2 == 0 { 0.0 } else { -0.0 }) + [1.0, -1.0]
    var rng = random.new(seed)
    rng.shuffle(edit shuffled)
    expect bits_of(read_at_one_spot(shuffled, as_grid))
      == bits_of([-1.0] + shuffled.filter(value => value == 0.0) + [1.0])
  }
}

test "a NaN only goes last among items with the very same extents" {
  spot = Extent.between(0, 10)
  larger = Extent.between(-1, 11)
  items = [
    Item { value: ("nan", nan), x: spot, y: spot },
    Item { value: ("number", 0.0), x: spot, y: spot },
    Item { value: ("taller", nan), x: spot, y: larger },
    Item { value: ("wider", nan), x: larger, y: spot },
    Item { value: ("higher", nan), x: spot, y: Extent.between(0, 9) },
  ]

  expect ragged.rows(items, 1).map(row => row.map(entry => entry.item.value.0).join(" "))
    == ["higher wider taller number nan"]
}

type Choice = Int where 0 <= it <= 3

test "NaNs and signed zeros keep their rules in a row of both lone and shared spots" (
  marks: List<(Choice, Choice, Choice)>,
) {
  items = marks.map(((value, left, right)) => Item {
    value: [nan, 0.0, -0.0, -1.0][value],
    x: Extent.between(left, right),
    y: Extent.between(0, 9),
  })

  expected = items.sorted_by(item => {
    (item.x.start + item.x.end, item.x.start, if item.value.is_nan() { 1.0 } else { item.value })
  })

  found = ragged.rows(items, 0).flat_map(row => row.map(entry => entry.item))
  expect found.map(item => (item.x, item.value.bits()))
    == expected.map(item => (item.x, item.value.bits()))
}

test "values that don't compare, such as NaN, can't disturb the order of positions" (seed: u16) {
  var rng = random.new(seed)
  items = List.filled_by(200, _ => {
    x = rng.below(8)
    value = if rng.below(3) == 0 { 0.0 / 0.0 } else { rng.float() }
    Item { value, x: Extent.between(x, x), y: Extent.between(0, 0) }
  })

  found = ragged.rows(items, 0).map(row => row.map(entry => entry.item.x.start))
  expect found == [items.map(item => item.x.start).sorted()]
}
