// Compares the package with a slow model that follows the spec's words, on generated pages.

import ragged { Capacity, Extent, GridEntry, Item, Tilt, TiltLimit, Tolerance }
import ./helpers { grid_of, rows_of }
import ./pages { Edge, Mark, Slack, page_of }

// The model measures in 4,000ths of a unit, where each division below is exact.
const unit: i128 = 4000

data Span { center: i128, length: i128 }
data Straightened { item: Item<Int>, x: Span, y: Span }

fn span_of(extent: Extent) -> Span {
  (start, end) = (unit * extent.start, unit * extent.end)
  Span { center: (start + end) / 2, length: end - start }
}

fn straighten(item: Item<Int>, tilt: Int) -> Straightened {
  (x, y) = (span_of(item.x), span_of(item.y))
  Straightened {
    item,
    x: Span { ..x, center: x.center + tilt * y.center / 1000 },
    y: Span { ..y, center: y.center - tilt * x.center / 1000 },
  }
}

fn fits(centers: [i128], tolerance: i128, capacity: Capacity?) -> Bool {
  is_too_full = capacity is some(most) and centers.size > most
  centers[centers.size - 1] - centers[0] <= tolerance and not is_too_full
}

fn split(centers: [i128], tolerance: i128, capacity: Capacity? = none) -> List<List<i128>> {
  if centers.is_empty() { return [] }
  are_level = centers.all(center => center == centers[0])
  if are_level or fits(centers, tolerance, capacity) { return [copy centers] }

  var best = 1
  for at in 2..centers.size {
    gap = centers[at] - centers[at - 1]
    widest = centers[best] - centers[best - 1]
    if gap > widest or (gap == widest and fits(centers[..at], tolerance, capacity)) { best = at }
  }

  split(centers[..best], tolerance, capacity) + split(centers[best..], tolerance, capacity)
}

fn band_of(bands: [List<i128>], span: Span) -> Int {
  bands.find_where(band => band.has(span.center)) else panic("it's in no band")
}

fn reaches_another(bands: [List<i128>], span: Span) -> Bool {
  bands.any(
    band => not band.has(span.center)
      and band.any(center => -span.length / 2 < center - span.center < span.length / 2)
  )
}

fn expect_as_modeled(
  items: [Item<Int>],
  row_tolerance: Tolerance,
  column_tolerance: Tolerance,
  tilt: Tilt,
  capacity: Capacity? = none,
) {
  page = items.map(item => straighten(item, tilt))
  rows = split(page.map(box => box.y.center).sorted(), unit * row_tolerance, capacity)
  columns = split(page.map(box => box.x.center).sorted(), unit * column_tolerance)
  cells = page.map(box => (band_of(rows, box.y), band_of(columns, box.x)))
  across = page.sorted_by(box => {
    (box.x.center, box.y.center, -box.x.length, -box.y.length, box.item.value)
  })

  expected = List.filled_by(rows.size, row => {
    across.filter(box => band_of(rows, box.y) == row).map(box => GridEntry {
      item: box.item,
      column: band_of(columns, box.x),
      straddles_rows: reaches_another(rows, box.y),
      straddles_columns: reaches_another(columns, box.x),
      shares_cell: cells.count(cell => cell == (row, band_of(columns, box.x))) > 1,
    })
  })

  grid = grid_of(items, row_tolerance, column_tolerance, tilt, capacity)
  expect grid.rows == expected
  expect grid.column_count == columns.size

  plain = rows_of(items, row_tolerance, tilt, capacity)
  expect plain.map(row => row.map(entry => (entry.item, entry.straddles_rows)))
    == expected.map(row => row.map(entry => (entry.item, entry.straddles_rows)))

  for number, row in expected {
    for column in 0..columns.size {
      expect grid.cell(number, column) == row.filter(entry => entry.column == column)
    }
  }
}

type SmallCapacity = Int where 1 <= it <= 6

test "a crowded page comes out as modeled" (
  marks: List<Mark>,
  down: Slack,
  across: Slack,
  any_tilt: Tilt,
  any_capacity: SmallCapacity,
) {
  capacities: List<Capacity?> = [none, any_capacity]

  // Straightened centers tie most often at round tilts.
  for tilt in [0, any_tilt, 100, -125, 200, -200] {
    for capacity in capacities {
      expect_as_modeled(page_of(marks), down, across, tilt, capacity)
    }
  }
}

test "any page comes out as modeled" (
  items: List<Item<Int>>,
  down: Tolerance,
  across: Tolerance,
  any_tilt: Tilt,
  any_capacity: Capacity,
) {
  capacities: List<Capacity?> = [none, 1, 3, any_capacity]
  for tilt in [0, any_tilt] {
    for capacity in capacities { expect_as_modeled(items, down, across, tilt, capacity) }
  }
}

test "the largest extents and tolerances come out as modeled" {
  (low, high) = (Int.min_value(), Int.max_value())
  extents = [Extent.between(low, low), Extent.between(low, high), Extent.between(high, high)]
  items = extents.flat_map(x => extents.map(y => Item { value: 0, x, y }))
  expect_as_modeled(items, each(0, high), each(0, high), each(-200, -1, 1, 200))
}

data Trial { tilt: Int, rows: List<List<i128>> }

fn keep_least(edit trials: List<Trial>, measure: fn(Trial) -> i128) {
  least = trials.map(measure).min()
  trials.retain(trial => measure(trial) == least)
}

fn expect_tilt_as_modeled(items: [Item<Int>], tolerance: Tolerance, limit: TiltLimit) {
  var trials = List<Trial>()
  for tilt in -limit..=limit {
    centers = items.map(item => straighten(item, tilt).y.center)
    trials.push(Trial { tilt, rows: split(centers.sorted(), unit * tolerance) })
  }

  keep_least(edit trials, trial => trial.rows.size)
  keep_least(edit trials, trial => trial.rows.sum(row => row[row.size - 1] - row[0]))
  keep_least(edit trials, trial => trial.tilt.abs())
  expect trials.map(trial => trial.tilt).max() == ragged.find_tilt(items, tolerance, limit)
}

test "a crowded page's tilt is found as modeled" (
  marks: List<Mark>,
  down: Slack,
  limit: TiltLimit,
) {
  expect_tilt_as_modeled(page_of(marks), down, limit)
}

test "a wide page's tilt is found as modeled" (
  spots: List<(Edge, Edge)>,
  down: Slack,
  limit: TiltLimit,
) {
  // These points line up exactly at many tilts, which then tie.
  items = spots.map(((x, y)) => Item {
    value: 0,
    x: Extent.between(100 * x, 100 * x),
    y: Extent.between(3 * y, 3 * y),
  })

  expect_tilt_as_modeled(items, down, limit)
}

test "any page's tilt is found as modeled" (
  items: List<Item<Int>>,
  down: Tolerance,
  limit: TiltLimit,
) {
  expect_tilt_as_modeled(items, down, limit)
}
