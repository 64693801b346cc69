# Notes

## Open questions about the spec
- **May a shuffle reorder values that hold floats?** The spec says that it never changes the rows, but
  `("O", NaN)` and `("0", NaN)` at the very same extents come back in the input's order, and so do 0.0
  and -0.0. Which row they're in never changes. `<` gives such values no consistent order. To have no
  exception, we'd have to refuse values that hold floats, or ask each caller for a key to break ties.
- **Which gap is split when several are the widest?** The spec doesn't say. We take the last one that
  leaves the part before it within the tolerance, or the first if none does. So evenly spaced items
  come out as full rows, and not as one row each.
- **May positions be fractions?** We take whole numbers only. Adding to a float rounds it, so a shift
  could change the rows. A caller with floats scales and rounds them first.
- **When does an item straddle?** When its extent reaches past the center of an item in another band.
  Lines that are set close overlap a little, so overlap alone would flag a whole page. But one speck
  that makes a row of its own, within a line's height, flags every word of that line and isn't flagged
  itself. Counting only items that also overlap along the other axis would spare those words, but would
  miss a stamp in the margin.
- **What orders items that have the very same extents?** Their values, since the input's order mustn't
  matter. So values have to be of a type that can be compared.

## Rules that must always hold
1. Every item is in exactly one row.
2. No row's centers spread wider than the tolerance.
3. Items with equal centers always share a row.
4. Shuffling the input never changes the rows. NaNs and signed zeros have their own rule, below.
5. Shifting everything by the same amount never changes the rows.
6. Rows read from top to bottom, and each reads from left to right.
7. A row is only split when it's too tall, and then at its widest gap.

Columns follow the same rules along the other axis.

## Other rules
- A spread of exactly the tolerance fits. A center halfway between two units isn't rounded.
- A split is never undone, so two neighboring rows may be close enough to fit in one. With a tolerance
  of 4, centers at 0, 2, 5 and 9 make three rows, and 5 doesn't join 9.
- Items in a row whose centers have the same x go by the higher center, then the wider, then the
  taller, and then the lesser value.
- Among items with the very same extents, values that hold a NaN go last. Those, and values that are
  equal but can be told apart, such as 0.0 and -0.0, stay in the input's order.
- An item that's given twice comes back twice, and the two share a cell.
