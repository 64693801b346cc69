# Notes

## Open questions about the spec
- Should a capacity ever part items whose centers are level? The ticket for capacities splits any row
  that's too full, but SPEC.md and rule 3 keep such items together, and the ticket doesn't mention them.
  Rule 3 is kept, so three items at one height make one row even at a capacity of 2.

## Rules that must always hold
These hold at any tilt and with any capacity, of the items' straightened centers.
1. Every item comes back unchanged, in exactly one row.
2. No row's centers spread wider than the tolerance.
3. Items whose centers are level always share a row.
4. Shuffling the input never changes the rows, the flags or the tilt that's found. The one exception is
   the order of NaNs and signed zeros, below.
5. Shifting everything by the same amount never changes the rows, the flags or the tilt that's found.
6. Rows read from top to bottom, and each reads from left to right.
7. A row is only split when it's too tall or too full, and then at its widest gap.
8. The tilt that's found is within the limit, and no tilt within the limit gives fewer rows. The search
   counts rows with no capacity.
9. No row has more items than the capacity, unless all its centers are level.
10. A capacity changes nothing if none of the rows that are made without it has more items than that.

Columns follow rules 1 to 7 along the other axis, and have no capacity.

## Other rules
- A tilt is a whole number from -200 to 200: how far a line falls for each 1,000 units to the right.
- At a tilt, an item keeps its width and height, and its center (x, y) counts as being at
  (x + tilt × y / 1000, y − tilt × x / 1000), with no rounding. Every rule here is about those
  straightened items.
- Among the tilts that give the fewest rows, the one that's found has the least sum of its rows' spreads,
  then is nearest 0, and then is positive. That holds even where it's a poor guess, as in a plain list.
- A limit is from 0 to 200. A tilt or a limit out of range is refused as a negative tolerance is.
- A capacity is a whole number of 1 or more, and anything less is refused in the same way. It may be
  left out. A row with more items is too full, and one with fewer is never filled up.
- Positions are whole numbers, since adding to a float rounds it, and a shift could then change the rows.
- A spread of exactly the tolerance fits. A center halfway between two units isn't rounded.
- When several gaps are the widest, the split is at the last one that leaves the part before it neither
  too tall nor too full, or at the first if none does. So evenly spaced items come out as full rows.
- A split is never undone, so two neighboring rows may be close enough to fit in one. With a tolerance
  of 4, centers at 0, 2, 5 and 9 make three rows, and 5 doesn't join 9.
- An item straddles when it reaches past any center in another band, even a distant speck's.
- Items in a row whose centers have the same x go by the higher center, then the wider, then the
  taller, and then the lesser value. So values have to be of a type that can be compared.
- Among items with the very same extents, values that hold a NaN go last. Those, and values that are
  equal but can be told apart, such as 0.0 and -0.0, stay in the input's order.
- An item that's given twice comes back twice, and the two share a cell.
