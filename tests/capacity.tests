import ragged { Item }
import ./helpers { boxed, lines, point }

// Two tightly printed lines, above a handwritten one that wanders.
fn mixed_form() -> List<Item<Text>> {
  printed = [point("a", 0, 0), point("b", 100, 1), point("c", 0, 12), point("d", 100, 13)]
  printed + [point("e", 0, 50), point("f", 100, 68)]
}

fn points_at(heights: [Int]) -> List<Item<Text>> { heights.map(y => point("{y}", 0, y)) }

test "a capacity parts printed lines that the tolerance runs together" {
  expect lines(mixed_form(), 20) == ["a c b d", "e f"]
  expect lines(mixed_form(), 20, capacity: 4) == ["a c b d", "e f"]
  expect lines(mixed_form(), 20, capacity: each(3, 2)) == ["a b", "c d", "e f"]
}

test "with no capacity, the printed lines share cells" {
  grid = ragged.grid(mixed_form(), 20, 0)
  expect grid.column_count == 2
  expect grid.rows.flat_map(row => row.filter(e => e.shares_cell).map(e => e.item.value))
    == ["a", "c", "b", "d"]
  expect grid.cell(1, 1).map(entry => entry.item.value) == ["f"]
}

test "cells follow the rows that a capacity makes, and columns have no capacity" {
  grid = ragged.grid(mixed_form(), 20, 0, capacity: 2)
  expect grid.column_count == 2
  expect not grid.rows.any(row => row.any(entry => entry.shares_cell))
  expect grid.cell(1, 1).map(entry => entry.item.value) == ["d"]
}

test "a part that's still too full is split again, and short rows aren't joined" {
  expect lines(points_at([0, 1, 3, 7, 15]), 100, capacity: 2) == ["0 1", "3", "7", "15"]
}

test "a tie goes to the last gap whose part above fits, or else to the first" {
  expect lines(points_at([0, 2, 4, 6, 8]), 100, capacity: 2) == ["0 2", "4 6", "8"]
  expect lines(points_at([0, 1, 2, 5, 8]), 100, capacity: 2) == ["0 1", "2", "5 8"]
}

test "a row has to fit both the tolerance and the capacity" {
  points = points_at([0, 2, 4, 6, 8, 10])
  expect lines(points, 4) == ["0 2 4", "6 8 10"]
  expect lines(points, 4, capacity: each(3, 4, Int.max_value())) == ["0 2 4", "6 8 10"]
  expect lines(points, 4, capacity: 2) == ["0 2", "4 6", "8 10"]
}

test "an item straddles the rows that a capacity makes" {
  items = [boxed("A", -10, 10, -10, 10), point("B", 100, 6)]
  expect ragged.rows(items, 10).map(row => row.map(e => (e.item.value, e.straddles_rows)))
    == [[("A", false), ("B", false)]]

  split = ragged.rows(items, 10, capacity: 1)
  expect split.map(row => row.map(e => (e.item.value, e.straddles_rows)))
    == [[("A", true)], [("B", false)]]
}

test "a row that's too full is split by its straightened centers" {
  points = [point("a", 0, 0), point("b", 1000, 51), point("c", 0, 10), point("d", 1000, 62)]
  expect lines(points, 20, tilt: 50, capacity: 2) == ["a b", "c d"]
  expect lines(points, 20, tilt: 0, capacity: 2) == ["a c", "b d"]
}

test "no items give no rows, with a capacity" {
  expect lines([], 0, capacity: 1) == []
  expect ragged.grid<Text>([], 0, 0, capacity: 1).rows == []
}

test "level centers share a row even when they're too many, but nothing else joins them" {
  level = [point("a", 0, 0), point("b", 0, 0), point("c", 100, 0)]
  expect lines(level + [point("d", 50, 1)], 20, capacity: each(1, 2, 3)) == ["a b c", "d"]
}

test "at a tilt, it's the straightened centers that have to be level" {
  points = [point("a", 0, 0), point("b", 1000, 50), point("c", 100, 0)]
  expect lines(points, 100, tilt: 50, capacity: 1) == ["c", "a b"]
  expect lines(points, 100, tilt: 0, capacity: 1) == ["a c", "b"]
}

test "an item that's given twice counts twice toward the capacity" {
  once = [point("a", 0, 0), point("b", 100, 1), point("c", 0, 12), point("d", 100, 13)]
  expect lines(once[..] + once, 20, capacity: 2) == ["a a", "b b", "c c", "d d"]
  expect lines(once[..] + once, 20, capacity: 4) == ["a a b b", "c c d d"]
}

test "a capacity parts the lines of a page that rises, and its columns are straightened" {
  points = [point("a", 0, 0), point("b", 1000, -50), point("c", 0, 10), point("d", 1000, -40)]
  expect lines(points, 20, tilt: -50, capacity: 2) == ["a b", "c d"]

  (across, column_count, columns) = each((1, 2, [0, 1, 0, 1]), (0, 4, [1, 3, 0, 2]))
  grid = ragged.grid(points, 20, across, tilt: -50, capacity: 2)
  entries = grid.rows.flat_map(row => copy row)
  expect grid.column_count == column_count
  expect entries.map(entry => entry.item.value) == ["a", "b", "c", "d"]
  expect entries.map(entry => entry.column) == columns
  expect not entries.any(e => e.straddles_rows or e.straddles_columns or e.shares_cell)
}
