// Generic code is only proved for the types that the package gives it. So this file gives each law
// Ints, text and floats. One use is enough to have a law proved for all arguments of that type,
// along with the functions that it calls. `stet prove -v` lists the types for each claim.
//
// The claims here say little, but a lemma with no claim doesn't count as a use. Each step needs its
// comment, or `stet prove --prune` would remove it.

part of ragged

internal proof fn use_ints(entry: GridEntry<Int>) {
  claim grid([entry.item], 0, 0).cell(-1, 0).is_empty()

  // Shifts, and whole lines and columns.
  use_laws(entry)

  // Shuffles, of rows too.
  grid_ignores_order([entry.item], [entry.item], 0, 0)
}

internal proof fn use_text(entry: GridEntry<Text>) {
  claim grid([entry.item], 0, 0).cell(-1, 0).is_empty()

  // Shifts, and whole lines and columns.
  use_laws(entry)

  // Shuffles, of rows too.
  grid_ignores_order([entry.item], [entry.item], 0, 0)
}

internal proof fn use_floats(entry: GridEntry<F64>) {
  claim grid([entry.item], 0, 0).cell(-1, 0).is_empty()

  // Floats have their own law about shuffles, in laws/floats.stet.
  use_laws(entry)
}

proof fn use_laws<T: Ordered + Copy>(entry: GridEntry<T>) {
  item = entry.item

  // Shifts, of rows too.
  grid_ignores_shift([item], [item], 0, 0, 0, 0)

  // A capacity that's never exceeded, for rows too.
  grid_ignores_ample_capacity([item], 0, 0, 0, unlimited)

  // The best tilt.
  found_tilt_is_best([item], 0, 0, 0)

  // The tilt after a shuffle.
  found_tilt_ignores_order([item], [item], 0, 0)

  // The tilt after a shift.
  found_tilt_ignores_shift([item], [item], 0, 0, 0, 0)

  // Whole lines.
  rows_keep_lines_whole([item], 0, item.center_y(0), item.center_y(0), 0, item, item, 0, 1)

  // Whole columns.
  grid_keeps_columns_whole([item], 0, 0, item.center_x(0), item.center_x(0), 0, entry, entry, 0, 1)
}
