# Reviews

## 2027-01-08, at 921a6f0 (after capacities)
**No wrong answer was found.** The review missed one fault, which the gate then showed, and which is now
fixed: an importer that cited `found_tilt_ignores_shift` was refused, though the README says that it can
cite any `pub` law. test/importer.sh has the case.

### What was tried
All of it was run from new projects that import the package.
- `rows`, `grid`, `cell` and `find_tilt` against a separate model in exact fractions, which splits again
  and again as the ticket says. They agreed on all 156,525 pages. Those were every run of up to seven
  heights with gaps of 0 to 3, at five tolerances and five capacities, and 20,000 random pages with ties,
  repeated items, the least and greatest Ints, and tilts and limits up to 200.
- 600 forms built from a known answer, with tight lines above wandering ones, at tilts of 0, 17 and 50.
  With a capacity, all were read correctly at their real tilt, and 592 at the tilt that was found.
- A million items in six shapes, at capacities of 1, 4, 1,000 and none. A grid took 0.1 to 1.3 s.
  `find_tilt` on a million scattered items, at a limit of 200, took 27 s.
- Values at one spot: empty and non-ASCII text, Bools, `()`, and NaNs as an F32 or in a list, Box or Frozen.
- An importer's `stet release` and `stet prove deps` pass. Citing the law about a shuffle's rows for floats
  is refused, as the README says.
- Each sentence of the README's "What's proved", against its claims. In a copy, the proofs caught a halved
  tolerance, a capacity that was one short, and two added claims that are false only for floats.

### For the owner to decide
Each of these follows README.md or NOTES.md, but could hurt a user. Items are points (x, y).
1. **The tilt that's found can spoil a form that needs a capacity,** since the search takes none. Take
   a (0, 0), b (1000, 0), c (0, 12), d (1000, 12), e (0, 50), f (1000, 68), g (0, 100) and h (1000, 118), at
   tolerance 20 and capacity 2. At tilt 0 the rows are "a b", "c d", "e f" and "g h". With a limit of 100,
   `find_tilt` gives 8, and there the rows begin "b", "a d" and "c", with no flag. Should the search take a
   capacity?
2. **A level list can get a false tilt.** Four lines at (50, 0), (400, 30), (50, 60) and (400, 90), at
   tolerance 10 and limit 100, get a tilt of 86, which makes them two rows. Should the caller be told when
   a guess is weak?
3. **A level row can exceed the capacity,** with no flag. At tolerance 20 and capacity 2, a (0, 0),
   b (100, 0) and c (200, 0) make one row of three. Move b down by 1, and they read "a c" and then "b".
   This is the open question in NOTES.md.
4. **Half-empty lines still merge.** At tolerance 20 and capacity 4, a (0, 0), b (100, 0), c (0, 12) and
   d (100, 12) read "a c b d". `grid` flags their shared cells, but `rows` gives no sign.
5. **A distant speck can break a line.** At tolerance 4, a (0, 0), b (0, 5) and c (100, 9) read "a" and
   "b c". Add a speck at (900, 2), and b and c are parted, with no flag.
6. **Repeated items are slow if their values share a large list of floats.** 50,000 items that each refer
   to one Frozen list of a million F64s take 9 ms, but 30 s when they sit two to a spot. The README says
   that each such value is read in full. With shared text or bytes, it stays at a few milliseconds.
