// Reads a delivery note from words that a scanner found, in no particular order.

import ragged { Extent, GridEntry, Item }

// Scanners usually give a word's top left corner and its size, in pixels.
fn word(text: Str, left: Int, top: Int, width: Int, height: Int) -> Item<Text> {
  Item { value: text, x: Extent.between(left, left + width), y: Extent.between(top, top + height) }
}

fn warnings(entry: GridEntry<Text>) -> List<Str> {
  var found = List<Str>()
  if entry.straddles_rows { found.push("straddles rows") }
  if entry.straddles_columns { found.push("straddles columns") }
  if entry.shares_cell { found.push("shares a cell") }
  found
}

fn main() {
  words = [
    word("40", 312, 59, 20, 12),
    word("Size", 180, 18, 36, 12),
    word("Washer", 22, 102, 60, 12),
    word("Part", 32, 21, 38, 12),
    word("M8", 187, 63, 22, 12),
    word("PAID", 400, 20, 80, 92),
    word("1", 308, 98, 9, 12),
    word("Bolt", 33, 61, 36, 12),
    word("Count", 298, 20, 48, 12),
    word("50", 320, 99, 20, 12),
  ]

  Console.print("As lines:")
  for row in ragged.rows(words, tolerance: 6) {
    Console.print("  {row.map(entry => entry.item.value).join(" ")}")
  }

  Console.print("\nAs a table:")
  grid = ragged.grid(words, row_tolerance: 6, column_tolerance: 25)
  for row in 0..grid.rows.size {
    cells = List.filled_by(grid.column_count, column => {
      grid.cell(row, column).map(entry => entry.item.value).join(" ").pad_end(6)
    })

    Console.print("  | {cells.join(" | ")} |")
  }

  Console.print("\nWorth a second look:")
  for row in grid.rows {
    for entry in row {
      for warning in warnings(entry) { Console.print("  \"{entry.item.value}\" {warning}") }
    }
  }
}
