import ragged
import ./helpers { boxed, centered, far_corners, lines, point, tilted_form }

test "a tilted form only reads as lines at its tilt" {
  expect lines(tilted_form(), 10, tilt: 0) == ["Name:", "Born: Ada", "1815"]
  expect lines(tilted_form(), 10, tilt: 50) == ["Name: Ada", "Born: 1815"]
}

test "a grid's columns are straightened, but its items keep their extents" {
  grid = ragged.grid(tilted_form(), row_tolerance: 10, column_tolerance: 0, tilt: 50)
  expect grid.column_count == 2
  expect grid.cell(1, 1).map(entry => entry.item) == [boxed("1815", 858, 938, 170, 190)]
  for row in grid.rows {
    expect not row.any(e => e.straddles_rows or e.straddles_columns or e.shares_cell)
  }
}

test "straightened centers aren't rounded" {
  expect lines([point("a", 0, 0), point("b", 1000, 11)], 10, tilt: 1) == ["a b"]
  expect lines([point("a", 0, 0), point("b", 999, 11)], 10, tilt: 1) == ["a", "b"]
  expect lines([point("a", 0, 0), boxed("b", 999, 1000, 11, 11)], 10, tilt: 1) == ["a", "b"]
}

test "a row is ordered by straightened centers" {
  points = [point("p", 100, 0), point("q", 98, 40)]
  expect lines(points, 50, tilt: 0) == ["q p"]
  expect lines(points, 50, tilt: 100) == ["p q"]
}

test "items whose straightened centers have the same x go by height, and share a cell" {
  grid = ragged.grid([point("q", 96, 40), point("p", 100, 0)], 50, 0, tilt: 100)
  expect grid.cell(0, 0).map(e => (e.item.value, e.shares_cell)) == [("p", true), ("q", true)]
}

test "an item straddles if it reaches past a straightened center" {
  y = each(58, 60)
  rows = ragged.rows([boxed("A", -10, 10, -10, 10), point("B", 500, y)], 5, tilt: 100)
  expect rows.map(row => row.map(entry => (entry.item.value, entry.straddles_rows)))
    == [[("A", y == 58)], [("B", false)]]
}

test "straightening keeps a box's height, so the boxes of long tilted lines all straddle" {
  (height, tilt, straddles) = each((70, 50, true), (20, 0, false))
  boxes = List.filled_by(10, n => centered("{n}", 500, 30 * n, 1000, height))
  expect ragged.rows(boxes, 10, tilt).map(row => row.map(e => (e.item, e.straddles_rows)))
    == boxes.map(box => List.filled(1, (box, straddles)))
}

test "the farthest positions work at the steepest tilt" {
  grid = ragged.grid(far_corners(), 0, 0, tilt: 200)
  expect grid.rows.map(row => row.map(entry => (entry.item.value, entry.column)))
    == [[("GL", 2)], [("LL", 0)], [("GG", 3)], [("LG", 1)]]
}
