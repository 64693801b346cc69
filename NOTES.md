# Notes

## Rules that must always hold
These hold at any tilt and with any capacity, of the items' straightened centers.
1. Every item comes back unchanged, in exactly one row.
2. No row's centers spread wider than the tolerance.
3. Items whose centers are level always share a row, whatever the capacity. Only a row whose centers are
   all level can have more items than the capacity.
4. Rows read from top to bottom, and each reads from left to right.
5. A row is only split when it's too tall or too full, and then at its widest gap. A capacity changes
   nothing if none of the rows that are made without it has more items than that.
6. Neither shuffling the input nor shifting everything by the same amount changes the rows, the flags or
   the tilt that's found. The one exception, which README.md gives, is the order of values such as NaNs
   and signed zeros after a shuffle.
7. The tilt that's found is within the limit, and no tilt within the limit gives fewer rows. The search
   counts rows with no capacity.

Columns follow rules 1 to 6 along the other axis, and have no capacity.

## Other rules
- A spread of exactly the tolerance fits. A center halfway between two units isn't rounded.
- When several gaps are the widest, the split is at the last one that leaves the part before it neither
  too tall nor too full, or at the first if none does. So evenly spaced items come out as full rows.
- A split is never undone, so two neighboring rows may be close enough to fit in one. With a tolerance
  of 4, centers at 0, 2, 5 and 9 make three rows, and 5 doesn't join 9.
- An item that's given twice comes back twice, and the two share a cell.
