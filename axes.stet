// Applies the bands of one axis to items, to give them their rows, their columns and their flags.

part of ragged

fn settle(centers: [Position], tolerance: Tolerance, capacity: Capacity = unlimited) -> Bands {
  // An importer's proofs can't just suppose that this returns.
  claim never panics
  claim terminates

  Bands.new(centers, allowance_of(tolerance, capacity))
}

fn allowance_of(tolerance: Tolerance, capacity: Capacity) -> Allowance {
  Allowance { spread: steps_per_unit * i128(tolerance), capacity }
}

// Returns the items of each band, in the order that they were given.
fn group_by_row<T: Copy>(items: [Item<T>], row_bands: Bands, tilt: Tilt) -> List<List<Item<T>>> {
  claim result.size == row_bands.count
  claim every number, row in result { identical(row, in_band(items, row_bands, number, tilt)) }

  var members = List.filled(row_bands.count, List<Item<T>>())
  for at, item in items {
    invariant every number, row in members {
      identical(row, in_band(items[..at], row_bands, number, tilt))
    }

    members[row_bands.index_of(item.center_y(tilt))].push(item)
  }

  members
}

fn add_columns<T: Copy>(row: [RowEntry<T>], column_bands: Bands, tilt: Tilt) -> List<GridEntry<T>> {
  claim has_same_items(result, row)
  claim every entry in result { is_placed_by(entry, column_bands, tilt) }
  claim if reads_left_to_right(row, tilt) { columns_ascend(result) and flags_shared_cells(result) }

  columns = row.map(entry => column_bands.index_of(entry.item.center_x(tilt)))

  List.filled_by(row.size, at => GridEntry {
    item: row[at].item,
    column: columns[at],
    straddles_rows: row[at].straddles_rows,
    straddles_columns: overruns(
      row[at].item.center_x(tilt),
      row[at].item.x,
      column_bands,
      columns[at],
    ),
    // The row is in order, so the items of one cell are next to each other.
    shares_cell: columns.get(at - 1) == columns[at] or columns.get(at + 1) == columns[at],
  })
}

// True if an extent, moved to this center in this band, reaches past a center in another band.
fn overruns(center: Position, extent: Extent, axis: Bands, band: Size) -> Bool {
  axis.is_overrun(band, center - extent.reach(), center + extent.reach())
}
