// Compares the package with a slow model that follows the spec's words, on generated pages.

import ragged { Extent, GridEntry, Item, Tolerance }
import random

// Small numbers, so that centers, gaps and whole items often tie.
type Edge = Int where -12 <= it <= 12
type Slack = Int where 0 <= it <= 8
data Mark { value: Bool, left: Edge, right: Edge, top: Edge, bottom: Edge }

fn page_of(marks: [Mark]) -> List<Item<Int>> {
  marks.map(mark => Item {
    value: Int(mark.value),
    x: Extent.between(mark.left, mark.right),
    y: Extent.between(mark.top, mark.bottom),
  })
}

fn twice_center(extent: Extent) -> i128 { i128(extent.start) + extent.end }

fn split(centers: [i128], limit: i128) -> List<List<i128>> {
  if centers.is_empty() { return [] }
  if centers[centers.size - 1] - centers[0] <= limit { return [copy centers] }

  var best = 1
  for at in 2..centers.size {
    gap = centers[at] - centers[at - 1]
    widest = centers[best] - centers[best - 1]
    if gap > widest or (gap == widest and centers[at - 1] - centers[0] <= limit) { best = at }
  }

  split(centers[..best], limit) + split(centers[best..], limit)
}

fn band_of(bands: [List<i128>], extent: Extent) -> Int {
  bands.find_where(band => band.has(twice_center(extent))) else panic("it's in no band")
}

fn reaches_another(bands: [List<i128>], extent: Extent) -> Bool {
  bands.any(
    band => not band.has(twice_center(extent))
      and band.any(center => { 2 * i128(extent.start) < center < 2 * i128(extent.end) })
  )
}

fn expect_as_modeled(items: [Item<Int>], row_tolerance: Tolerance, column_tolerance: Tolerance) {
  rows = split(items.map(item => twice_center(item.y)).sorted(), 2 * i128(row_tolerance))
  columns = split(items.map(item => twice_center(item.x)).sorted(), 2 * i128(column_tolerance))
  cells = items.map(item => (band_of(rows, item.y), band_of(columns, item.x)))
  across = items.sorted_by(item => {
    (twice_center(item.x), twice_center(item.y), item.x.start, item.y.start, item.value)
  })

  expected = List.filled_by(rows.size, row => {
    across.filter(item => band_of(rows, item.y) == row).map(item => GridEntry {
      item,
      column: band_of(columns, item.x),
      straddles_rows: reaches_another(rows, item.y),
      straddles_columns: reaches_another(columns, item.x),
      shares_cell: cells.count(cell => cell == (row, band_of(columns, item.x))) > 1,
    })
  })

  grid = ragged.grid(items, row_tolerance, column_tolerance)
  expect grid.rows == expected
  expect grid.column_count == columns.size

  plain = ragged.rows(items, row_tolerance)
  expect plain.map(row => row.map(entry => (entry.item, entry.straddles_rows)))
    == expected.map(row => row.map(entry => (entry.item, entry.straddles_rows)))

  for number, row in expected {
    for column in 0..columns.size {
      expect grid.cell(number, column) == row.filter(entry => entry.column == column)
    }
  }
}

test "a crowded page comes out as modeled" (marks: List<Mark>, down: Slack, across: Slack) {
  expect_as_modeled(page_of(marks), down, across)
}

test "any page comes out as modeled" (items: List<Item<Int>>, down: Tolerance, across: Tolerance) {
  expect_as_modeled(items, down, across)
}

test "a shuffle changes nothing" (marks: List<Mark>, down: Slack, across: Slack, seed: u16) {
  items = page_of(marks)
  var shuffled = copy items, rng = random.new(seed)
  rng.shuffle(edit shuffled)
  expect ragged.grid(shuffled, down, across).rows == ragged.grid(items, down, across).rows
}

fn moved(item: Item<Int>, dx: Int, dy: Int) -> Item<Int> {
  Item {
    value: item.value,
    x: Extent.between(item.x.start + dx, item.x.end + dx),
    y: Extent.between(item.y.start + dy, item.y.end + dy),
  }
}

test "a shift changes nothing else" (
  marks: List<Mark>,
  down: Slack,
  across: Slack,
  dx: i32,
  dy: i32,
) {
  items = page_of(marks)
  before = ragged.grid(items, down, across).rows
  after = ragged.grid(items.map(item => moved(item, dx, dy)), down, across).rows
  expect after == before.map(row => row.map(e => GridEntry { ..e, item: moved(e.item, dx, dy) }))
}
