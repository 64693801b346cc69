// Compares two calls of the package with each other, on generated pages.

import ragged { Extent, GridEntry, Item, Tilt }
import random
import ./pages { Mark, Slack, page_of }

test "a shuffle changes nothing" (
  marks: List<Mark>,
  down: Slack,
  across: Slack,
  tilt: Tilt,
  seed: u16,
) {
  items = page_of(marks)
  var shuffled = copy items, rng = random.new(seed)
  rng.shuffle(edit shuffled)
  for tried in [0, tilt] {
    expect ragged.grid(shuffled, down, across, tried).rows
      == ragged.grid(items, down, across, tried).rows
  }
}

fn moved(item: Item<Int>, dx: Int, dy: Int) -> Item<Int> {
  Item {
    value: item.value,
    x: Extent.between(item.x.start + dx, item.x.end + dx),
    y: Extent.between(item.y.start + dy, item.y.end + dy),
  }
}

test "a shift changes nothing else" (
  marks: List<Mark>,
  down: Slack,
  across: Slack,
  tilt: Tilt,
  dx: i32,
  dy: i32,
) {
  items = page_of(marks)
  for tried in [0, tilt] {
    before = ragged.grid(items, down, across, tried).rows
    after = ragged.grid(items.map(item => moved(item, dx, dy)), down, across, tried).rows
    expect after == before.map(row => row.map(e => GridEntry { ..e, item: moved(e.item, dx, dy) }))
  }
}

test "a capacity that the fullest row just meets changes nothing" (
  marks: List<Mark>,
  down: Slack,
  across: Slack,
  tilt: Tilt,
) {
  items = page_of(marks)
  for tried in [0, tilt] {
    before = ragged.grid(items, down, across, tried).rows
    fullest = before.map(row => row.size).max() else 1
    expect ragged.grid(items, down, across, tried, fullest).rows == before
  }
}
