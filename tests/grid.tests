import ragged { Grid, GridEntry }
import ./helpers { boxed, word }

fn cells(grid: Grid<Text>) -> List<List<Text>> {
  List.filled_by(grid.rows.size, row => List.filled_by(grid.column_count, column => {
    grid.cell(row, column).map(entry => entry.item.value).join(" ")
  }))
}

fn flagged(grid: Grid<Text>, has_flag: fn(GridEntry<Text>) -> Bool) -> List<Text> {
  grid.rows.flat_map(row => row.filter(has_flag)).map(entry => entry.item.value)
}

test "columns line up across rows, and a missing item leaves its cell empty" {
  words = [
    word("9", 203, 31),
    word("Part", 0, 1),
    word("Count", 200, 0),
    word("Nut", -2, 29),
    word("Size", 101, 2),
  ]

  grid = ragged.grid(words, row_tolerance: 2, column_tolerance: 3)
  expect cells(grid) == [["Part", "Size", "Count"], ["Nut", "", "9"]]
  expect flagged(grid, e => e.straddles_rows or e.straddles_columns or e.shares_cell) == []
}

test "each axis has its own tolerance" {
  words = [word("a", 0, 0), word("b", 30, 30)]
  expect cells(ragged.grid(words, row_tolerance: 30, column_tolerance: 29)) == [["a", "b"]]
  expect cells(ragged.grid(words, row_tolerance: 29, column_tolerance: 30)) == [["a"], ["b"]]
}

test "every item in a shared cell is flagged, and no other" {
  words = [word("a", 0, 0), word("b", 50, 0), word("c", 52, 1), word("d", 54, 0), word("e", 52, 30)]
  grid = ragged.grid(words, 2, 4)
  expect cells(grid) == [["a", "b c d"], ["", "e"]]
  expect flagged(grid, entry => entry.shares_cell) == ["b", "c", "d"]
}

test "straddling is flagged for each axis by itself" {
  items = [
    boxed("heading", -5, 105, -5, 5),
    word("a", 0, 20),
    word("b", 50, 20),
    boxed("brace", 98, 102, -2, 42),
  ]

  grid = ragged.grid(items, 2, 2)
  expect cells(grid) == [["", "heading", ""], ["a", "b", "brace"]]
  expect flagged(grid, entry => entry.straddles_columns) == ["heading"]
  expect flagged(grid, entry => entry.straddles_rows) == ["brace"]
}

test "a cell outside the grid is empty" {
  grid = ragged.grid([word("a", 0, 0)], 0, 0)
  outside = each(Int.min_value(), -1, 1, Int.max_value())
  expect grid.cell(outside, 0).is_empty() and grid.cell(0, outside).is_empty()
}

test "no items make an empty grid" {
  grid = ragged.grid<Text>([], 0, 0)
  expect grid.rows.is_empty() and grid.column_count == 0
}
