// Decides where to cut a sorted list of offsets, so that no piece spreads wider than a limit.
//
// The rule is to cut the list at its widest gap, and then each piece that's still too wide. Done in
// that order it can take quadratic time, as it does when each gap is wider than the last. The same
// cuts come from one pass, which cuts the widest gap in each of the shortest stretches that are too
// wide.

// The distance between two centers, in half units. Any Int can be a coordinate, so it needs 65
// bits.
pub type Distance = i128 where 0 <= it <= 1 << 65

// Gap number n lies between offsets n and n + 1.
fn width(offsets: [Distance], gap: Int) -> i128 { offsets[gap + 1] - offsets[gap] }

// Returns whether to cut each gap.
pub fn choose_cuts(offsets: [Distance], limit: Distance) -> List<Bool> {
  var is_cut = List.filled(max(offsets.size - 1, 0), false)

  // The gaps that may yet be the widest in a stretch, from the first and widest to the last.
  var candidates = Deque<Size>()

  for gap in 0..is_cut.size {
    // A tie goes to a gap that's already cut, or else to the later one, which keeps pieces full.
    while candidates.last() is some(rival) {
      lead = width(offsets, rival) - width(offsets, gap)
      if lead > 0 or (lead == 0 and is_cut[rival]) { break }
      candidates.pop_back()
    }

    candidates.push_back(gap)

    // Drop the gaps that come before the shortest stretch that ends here and is too wide.
    end = offsets[gap + 1]
    while end - offsets[candidates[0] + 1] > limit { candidates.pop_front() }
    if end - offsets[0] > limit { is_cut[candidates[0]] = true }
  }

  is_cut
}
