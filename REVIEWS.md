# Reviews

## 2027-01-08, at 921a6f0 (after capacities)
**No wrong answer was found.** The review missed one fault, which the gate then showed, and which is now
fixed: an importer that cited `found_tilt_ignores_shift` was refused, though the README says that it can
cite any `pub` law. test/importer.sh has the case.

### What was tried
All of it was run from new projects that import the package.
- `rows`, `grid`, `cell` and `find_tilt` against a separate model in exact fractions, which splits again
  and again as the ticket says. They agreed on all 156,525 pages. Those were every run of up to seven
  heights with gaps of 0 to 3, at five tolerances and five capacities, and 20,000 random pages with ties,
  repeated items, the least and greatest Ints, and tilts and limits up to 200.
- 600 forms built from a known answer, with tight lines above wandering ones, at tilts of 0, 17 and 50.
  With a capacity, all were read correctly at their real tilt, and 592 at the tilt that was found.
- A million items in six shapes, at capacities of 1, 4, 1,000 and none. A grid took 0.1 to 1.3 s.
  `find_tilt` on a million scattered items, at a limit of 200, took 27 s.
- Values at one spot: empty and non-ASCII text, Bools, `()`, and NaNs as an F32 or in a list, Box or Frozen.
- An importer's `stet release` and `stet prove deps` pass. Citing the law about a shuffle's rows for floats
  is refused, as the README says.
- Each sentence of the README's "What's proved", against its claims. In a copy, the proofs caught a halved
  tolerance, a capacity that was one short, and two added claims that are false only for floats.

### For the owner to decide
Each of these follows README.md or NOTES.md, but could hurt a user. Items are points (x, y).
1. **The tilt that's found can spoil a form that needs a capacity,** since the search takes none. Take
   a (0, 0), b (1000, 0), c (0, 12), d (1000, 12), e (0, 50), f (1000, 68), g (0, 100) and h (1000, 118), at
   tolerance 20 and capacity 2. At tilt 0 the rows are "a b", "c d", "e f" and "g h". With a limit of 100,
   `find_tilt` gives 8, and there the rows begin "b", "a d" and "c", with no flag. Should the search take a
   capacity?
2. **A level list can get a false tilt.** Four lines at (50, 0), (400, 30), (50, 60) and (400, 90), at
   tolerance 10 and limit 100, get a tilt of 86, which makes them two rows. Should the caller be told when
   a guess is weak?
3. **A level row can exceed the capacity,** with no flag. At tolerance 20 and capacity 2, a (0, 0),
   b (100, 0) and c (200, 0) make one row of three. Move b down by 1, and they read "a c" and then "b".
   This is the open question in NOTES.md.
4. **Half-empty lines still merge.** At tolerance 20 and capacity 4, a (0, 0), b (100, 0), c (0, 12) and
   d (100, 12) read "a c b d". `grid` flags their shared cells, but `rows` gives no sign.
5. **A distant speck can break a line.** At tolerance 4, a (0, 0), b (0, 5) and c (100, 9) read "a" and
   "b c". Add a speck at (900, 2), and b and c are parted, with no flag.
6. **Repeated items are slow if their values share a large list of floats.** 50,000 items that each refer
   to one Frozen list of a million F64s take 9 ms, but 30 s when they sit two to a spot. The README says
   that each such value is read in full. With shared text or bytes, it stays at a few milliseconds.

## 2027-01-08, at 745c2f8 (where the last review didn't look)
**No bug was found.** Case 7 below matters most: an ordinary bill is misread, and nothing warns of it.

### What was tried
.ci/run passes on a clean clone, and the demo prints the right table. The rest was run from new importers.
- Native, JavaScript and Wasm builds against a new model in exact fractions. All three agreed with it on
  4,000 pages of up to 300 boxes, with positions around 2^31, 2^53 and the ends of Int, and huge capacities.
- Fourteen more types of value, shuffled and repeated at each spot, in optimized and development builds.
  They include borrowed text and slices, u64, i128, a Decimal, a tree and a 9,000-byte array.
- Each of the 17 `pub` laws cited alone, and each call alone under `must not panic`, all with `--fresh`.
  Then the laws for eight more types of value, less the shuffle laws for floats and lists. All were proved.
- "No slower", against the versions before tilts and before capacities, from 12 items to a million. Small
  and full pages together run 1% fewer instructions than before capacities, and 5% fewer than before tilts.
  Times are about the same. Pages of 12 items were from 4% quicker to 18% slower, depending on the run.
- Refusals in an optimized build, 16 calls from tasks on one list, and every cell of a million-item row.

### For the owner to decide
These follow the tickets' rules, and are numbered on from the last review's. Items are given by their centers.
7. **A level bill with a heading and a total gets a false tilt, which gives each name the next line's price.**
   Take boxes 80 wide and 20 tall: "Items" at (0, 0), name n at (0, 30n) and price n at (1000, 30n) for n from
   1 to 20, and a total at (1000, 630). At tolerance 10 and tilt 0, its 22 rows are right. But with a limit of
   just 35, or two degrees, `find_tilt` gives 30. That makes 21 rows, "Items, price 1", "name 1, price 2" and
   so on, and at a column tolerance of 40 the grid has two columns and no flag. Of 200 such bills with ragged
   positions, all were misread. The README warns of pages where *few* lines have more than one item, and here
   20 of 22 do. Should the search change, or at least that warning?
8. **A capacity breaks up every line of a page that's given twice,** as in a PDF that fakes bold by printing
   twice. Give a (0, 0), b (100, 1), c (0, 12) and d (100, 13) twice each, at tolerance 20 and capacity 2. The
   rows are "a a", "b b", "c c" and "d d". `grid` flags the shared cells, but `rows` gives no sign.
9. **On a tilted page, long lines all straddle.** A line that's 1,000 wide and 20 tall has an upright box 70
   tall at tilt 50, and straightening keeps that height. Ten such boxes, 30 apart, get the right rows at
   tolerance 10, but all ten are flagged, so a real stamp wouldn't stand out. Scanned level, none is.
10. **Shared text can be slow too,** despite the end of case 6, if it comes first in the value. 50,000 values
    `(page, index)` that share one Frozen text of 1 MB take 19 ms apart, 3 s at two to a spot, and 100 s all
    at one spot. As `(index, page)`, the last takes 50 ms. A plain sort of such values is nearly as slow (16 s
    against 19 s, for 10,000). Should the README's O(n log n) mention the cost of comparing values?
