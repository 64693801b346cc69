# ragged
This package puts items whose positions are only roughly equal, such as the words on a scanned form, in
reading order. The words of one line sit at slightly different heights, so sorting them by height
scrambles the line. This package first gathers the items into rows, splitting any row that's too tall at
its widest gap, and then orders each row from left to right. It can also find columns, read a page that
was scanned at a tilt, and split rows that have more items than you expect.

## Reading a page
Add the package to your project with `stet add PATH_TO_THIS_FOLDER local/ragged`.

Make an `Item` of each word, from its value and its *extents*, which are what it covers along x and y.
Then call `rows` with a *tolerance*, which is how far apart the heights of the centers in one row may be.
Half the height of a line is a good start. If you want columns too, call `grid`.

Save this program as src/main.stet, and run it with `stet run src/main.stet`.

```stet
import local/ragged { Extent, Item }

fn word(text: Str, left: Int, right: Int, top: Int, bottom: Int) -> Item<Text> {
  Item { value: text, x: Extent.between(left, right), y: Extent.between(top, bottom) }
}

fn main() {
  words = [
    word("Ada", 80, 110, 8, 20),
    word("1815", 78, 114, 41, 53),
    word("Name:", 10, 60, 11, 23),
    word("Born:", 12, 58, 39, 51),
  ]

  // Prints "Name: Ada", and then "Born: 1815".
  for row in ragged.rows(words, tolerance: 5) {
    Console.print(row.map(entry => entry.item.value).join(" "))
  }

  // Prints "1815".
  grid = ragged.grid(words, row_tolerance: 5, column_tolerance: 10)
  for entry in grid.cell(1, 1) { Console.print(entry.item.value) }
}
```

demo/main.stet is a longer program, which draws a table and lists the flagged items. Build it with
`stet build demo/main.stet -o tmp/demo`.

## The calls
- `rows(items, tolerance, tilt, capacity)` returns the rows from top to bottom. Each is a list of entries
  from left to right, and an entry has its `item` and the flag `straddles_rows`.
- `grid(items, row_tolerance, column_tolerance, tilt, capacity)` returns a `Grid`, which has the same `rows`
  and a `column_count`. Its entries also have a `column`, and the flags `straddles_columns` and `shares_cell`.
- `grid.cell(row, column)` returns the entries in one cell, counting from 0. There may be none.
- `find_tilt(items, tolerance, limit)` guesses the page's tilt, for that row tolerance.
- `Extent.between(a, b)` returns the extent between two edges, which may come in either order.

You can leave out the tilt and the capacity, which are explained below.

An item *straddles* if its extent reaches past the center of an item in another row or column, as a
stamp or a wide heading does. It still belongs to just one, the one that its own center is in. It
*shares a cell* if another item has both its row and its column.

## Preparing your data
- **Positions** can be any Int. Scale floats and round them, say to hundredths of a point. On a tilted
  page, use the same unit for x and y.
- **x grows to the right, and y downward.** Negate y for a PDF's coordinates, or x to read from right
  to left. Either one reverses the sign of a tilt.
- **Columns go by centers.** For text that's aligned on the left, give both ends of x as the left edge.
  Such an item has no width, so it's never flagged as straddling columns. On a tilted page, center its y
  on that edge too, or a long word will seem to be off its line.
- **Values** have to be `Ordered`, as text, numbers and tuples are, since they decide between items
  that have the same extents. For a record, say `Word is Ordered`, or use its index as the value,
  which leaves those items in your list's order.
- **Values with floats** make the one exception to the rule that a shuffle changes nothing. Among items
  with the very same extents, values that hold a NaN go last, in the input's order. Values that are
  equal but can be told apart, such as 0.0 and -0.0, keep the input's order too.

## A tilted page
A *tilt* is how far a line falls for each 1,000 units to the right. It's a whole number from -200 to 200,
and a negative one rises. One degree is a tilt of about 17, since a tilt is 1,000 times the angle's tangent.
So 100 is about 5.7 degrees, and 200 about 11.3. If you leave the tilt out, it's 0.

```stet
import local/ragged { Extent, Item }

fn word(text: Str, left: Int, right: Int, top: Int, bottom: Int) -> Item<Text> {
  Item { value: text, x: Extent.between(left, right), y: Extent.between(top, bottom) }
}

fn main() {
  words = [
    word("Name:", 60, 140, 90, 110),
    word("Born:", 58, 138, 130, 150),
    word("Ada", 860, 940, 130, 150),
    word("1815", 858, 938, 170, 190),
  ]

  // Prints "tilt 50".
  tilt = ragged.find_tilt(words, tolerance: 10, limit: 100)
  Console.print("tilt {tilt}")

  // Prints "Name: Ada", and then "Born: 1815". With no tilt, "Born: Ada" would be a row.
  for row in ragged.rows(words, tolerance: 10, tilt: tilt) {
    Console.print(row.map(entry => entry.item.value).join(" "))
  }

  // Prints "1815 at 858, 170", which is where it is on the scan.
  grid = ragged.grid(words, row_tolerance: 10, column_tolerance: 10, tilt: tilt)
  for entry in grid.cell(1, 1) {
    Console.print("{entry.item.value} at {entry.item.x.start}, {entry.item.y.start}")
  }
}
```

At a tilt, each item counts as straightened. It keeps its width and height, and its center (x, y) counts as
being at (x + tilt × y / 1000, y − tilt × x / 1000), with no rounding. Every rule on this page then applies
to the straightened items, but they come back with the extents that you gave.

`find_tilt` takes a *limit* from 0 to 200. It tries every tilt from minus the limit to the limit, and takes
the one that gives the fewest rows. A tie goes to the one whose rows' spreads, from highest center to lowest,
add up to the least, then to the one nearest 0, and then to the positive one. **That tilt is only a guess,**
so read [What can go wrong](#what-can-go-wrong) before you rely on it.

## When to give a capacity
A *capacity* is how many items fit in one row. Give one when you know the most that a line can have, and no
one tolerance suits the whole page. On a form with tightly printed lines above handwriting that wanders, a
tolerance that's wide enough for the handwriting runs the printed lines together.

```stet
import local/ragged { Extent, Item }

fn field(text: Str, x: Int, y: Int) -> Item<Text> {
  Item { value: text, x: Extent.between(x - 20, x + 20), y: Extent.between(y - 5, y + 5) }
}

fn main() {
  fields = [
    field("Name:", 0, 0),
    field("Ada", 100, 1),
    field("Born:", 0, 12),
    field("1815", 100, 13),
    field("Signed:", 0, 50),
    field("A.L.", 100, 68),
  ]

  // Prints "Name: Ada", "Born: 1815" and "Signed: A.L.". With no capacity, the first two are one row.
  for row in ragged.rows(fields, tolerance: 20, capacity: 2) {
    Console.print(row.map(entry => entry.item.value).join(" "))
  }

  // Prints "1815".
  grid = ragged.grid(fields, row_tolerance: 20, column_tolerance: 10, capacity: 2)
  for entry in grid.cell(1, 1) { Console.print(entry.item.value) }
}
```

A capacity is a whole number of 1 or more, and leaving it out is the same as giving `Int.max_value()`.
A row with more items than the capacity is *too full*. It's split just as one that's too tall is: at its
widest gap, and then each part again while it's too tall or too full. Flags and cells follow the rows that
result. Columns have no capacity, and `find_tilt` takes none.

- **A row whose centers are all level is never split,** since items at exactly the same height always share
  a row. So that row can have more items than the capacity. Check its size before you copy it into a fixed
  number of slots.
- **Every item counts, even a repeated one.** If a field comes as two words or is given twice, or a line has
  a stray speck, a capacity that only counts the fields breaks the line up. Remove repeats first, and leave
  the capacity out for running text.
- **A row may have fewer items,** and is never filled up. Two tight lines that are half empty can still
  come out as one row, if together they fit both the tolerance and the capacity.

## What can go wrong
**The tilt that's found can be wrong, even when nearly every line has two items.** A false tilt wins
whenever it gives fewer rows. Take a bill with no tilt, whose twenty lines are 30 apart and each have a name
and, 1,000 to its right, a price. It has a heading above the names, and a total below the prices. At a
tolerance of 10 and a limit of 35, `find_tilt` gives 30, which saves one row. Each name then gets the next
line's price, and nothing is flagged. A false tilt can join the lines of a plain list too. You can guard
against this in three ways:
- If you know the tilt, pass it and don't search. If the page is straight, leave the tilt out.
- Keep the limit as low as your scans allow. On a straight page, limit × width / 1000 should be less than
  the distance between lines minus the tolerance. That bill is read correctly at a limit of 19.
- Check the rows against something that you know of the page, such as that its heading stands alone.

**The search counts rows with no capacity,** so its tilt can spoil a form that needs one. It may favor
wandering handwriting, and so mix up tightly printed lines. Give such a form its known tilt if you can.

**A distant speck can change where a line is split,** with no flag. Rows go by height alone, so an item
counts however far to the side it is. Remove specks first.

**The boxes of long lines on a tilted page may all be flagged as straddling rows.** The box around a tilted
line is taller than its text, and straightening keeps that height. A box for each word grows much less.

## Speed
`rows` and `grid` take O(n log n) time and O(n) memory. A grid of a million items took 0.4 to 2.3 seconds,
depending on their shape, with a capacity or without. Each value is also copied a few times.

That time leaves out reading and comparing the values of items that have the same extents. Each of those is
read in full to look for a NaN, and is then compared with the others. Large values make that slow, even if
they're shared. To avoid it, use each item's index as its value.

`find_tilt` takes O(n log n) time for each tilt that it tries, and never reads a value. At a limit of 100,
5,000 words took 50 ms.

## What's proved
The proofs are checked for items whose values are `Int`, `Text` or `F64`, at any positions, any
tolerance, any tilt and any capacity. Centers here are the straightened ones. A *gap* is the distance from
one center to the next: downward for rows, and across for columns.
- Every item comes back unchanged in exactly one row, and a grid has the same rows as `rows` gives.
- No row or column is empty, and none has centers that spread wider than its tolerance.
- No row has more items than the capacity, unless all its centers are level.
- A capacity changes nothing that `rows` or `grid` returns, if none of the rows that are made without it
  has more items than that.
- Each row's centers are all above the next row's, and each column's are all left of the next
  column's. So items with equal centers share a row or a column.
- Within a row, centers go from left to right. Items whose centers have the same x go by the higher
  center, then the wider, then the taller, and then the lesser value, with NaNs last.
- A line isn't broken up if it fits the tolerance and the capacity, and no gap inside it is as wide as the
  gaps above and below it. The same goes for a column, which only has to fit its tolerance.
- Rows and columns are split by two rules, which together allow just one answer:
  - Any run of neighboring centers that spreads wider than the tolerance, or is too full and not all level,
    is split at one of its widest gaps.
  - Every split is needed by some such run. It's at the last of that run's widest gaps, and the run's
    other widest gaps aren't split.
- Shifting every item by the same amount changes only the items' own extents, in `rows` and in `grid`.
- With Ints or text, shuffling the input changes nothing that `rows` or `grid` returns. With floats,
  all it can do to the rows is trade one NaN for another, or 0.0 for -0.0, at the very same extents.
  The columns and flags stay the same.
- `straddles_rows`, `straddles_columns` and `shares_cell` are set on every item that straddles or shares a
  cell, and on no other.
- `cell` returns exactly the entries in that cell, and `Extent.between` has the two edges it was given.
- The tilt that's found is within the limit, and no tilt within the limit gives fewer rows, with no
  capacity. Ties go by the sum of the rows' spreads, then to the tilt nearest 0, and then to the positive one.
- Neither a shuffle nor a shift changes the tilt that's found, even with floats.
- `rows`, `grid` and `find_tilt` always finish, and neither they nor `cell` can panic, given enough memory.
  The mistakes under "What's checked at run time" do panic, in your code, before the call starts.

Your own proofs can cite the `pub` laws in laws/, which are then proved again for your type of value. The
laws that a shuffle leaves the rows or the grid unchanged are refused if that type holds a float, and may be
refused if it holds a list.

## What's only tested
- Those two rules for splitting give the same answer as splitting at the widest gap, again and again. A slow
  model does it that way, and is compared with the package on generated pages, tilts and capacities.
- The tilt that's found is the real one on five made-up pages of 5,000 words. It isn't on every page, as the
  bill above shows.
- NaNs, and 0.0 and -0.0, keep the input's order at one spot.
- Values of other types work too. There are examples with a NaN inside a tuple, and inside a record's list.
- The instructions and the programs on this page work in a new project, and that project's proofs can cite
  each `pub` law for a record of its own.
- The running time isn't proved. Scripts try a million items and large values at a crowded spot, and check
  that a search of 5,000 words takes under a second.

## What's checked at run time
A negative tolerance, a capacity under 1, a tilt or a limit that's out of range, or an `Extent` that's built
or changed to end before it starts, panics where the caller makes it. Tests show that each of these is refused.
