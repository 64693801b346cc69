// Decides where to cut a sorted list of offsets, so that no piece spreads wider than a limit.
//
// The rule is to cut the list at its widest gap, and then each piece that's still too wide. Done in
// that order it can take quadratic time, as it does when each gap is wider than the last. The same
// cuts come from one pass, which cuts the widest gap in each of the shortest stretches that are too
// wide.

// The distance between two centers, in half units. Any Int can be a coordinate, so it needs 65
// bits.
pub type Distance = i128 where 0 <= it <= 1 << 65

// Gap number n lies between offsets n and n + 1.
fn width(offsets: [Distance], gap: Int) -> i128 { offsets[gap + 1] - offsets[gap] }

// True if no gap between offsets `first` and `last` is wider than this one.
pub spec fn is_widest(offsets: [Distance], gap: Int, first: Int, last: Int) -> Bool {
  0 <= first <= gap < last < offsets.size and every other in first..last {
    offsets[other + 1] - offsets[other] <= offsets[gap + 1] - offsets[gap]
  }
}

// True if the gap is the widest in some stretch that spreads wider than the limit.
pub spec fn deserves_cut(offsets: [Distance], limit: Int, gap: Int) -> Bool {
  any first in 0..offsets.size {
    any last in 0..offsets.size {
      is_widest(offsets, gap, first, last) and offsets[last] - offsets[first] > limit
    }
  }
}

// Returns whether to cut each gap.
pub fn choose_cuts(offsets: [Distance], limit: Distance) -> List<Bool> {
  require offsets.is_sorted()

  claim result.size == max(offsets.size - 1, 0)
  claim every gap, is_cut in result {
    if is_cut { deserves_cut(offsets, limit, gap) }
  }

  // Every stretch that's too wide has a cut.
  claim every last in 0..offsets.size {
    every first in 0..last {
      if offsets[last] - offsets[first] > limit {
        any gap in first..last { result[gap] }
      }
    }
  }

  var is_cut = List.filled(max(offsets.size - 1, 0), false)

  // The gaps that may yet be the widest in a stretch, from the first and widest to the last.
  var candidates = Deque<Size>()
  spec var start = 0  // Where that stretch starts.

  for gap in 0..is_cut.size {
    invariant is_cut.size == max(offsets.size - 1, 0)
    invariant 0 <= start <= gap and (start == 0 or offsets[gap] - offsets[start] > limit)
    invariant are_leaders(offsets, candidates.items(), start, gap)

    // The cuts so far are all deserved, and are enough for the stretches that have ended.
    invariant every other in 0..is_cut.size {
      if is_cut[other] { deserves_cut(offsets, limit, other) }
    }

    invariant every last in 0..min(gap + 1, offsets.size) {
      every first in 0..last {
        if offsets[last] - offsets[first] > limit {
          any other in first..last { is_cut[other] }
        }
      }
    }

    // A tie goes to a gap that's already cut, or else to the later one, which keeps pieces full.
    while candidates.last() is some(rival) {
      decreases candidates.size
      invariant are_leaders(offsets, candidates.items(), start, gap)
      invariant every other in after_last(candidates.items(), start)..gap {
        offsets[other + 1] - offsets[other] <= offsets[gap + 1] - offsets[gap]
      }

      lead = width(offsets, rival) - width(offsets, gap)
      if lead > 0 or (lead == 0 and is_cut[rival]) { break }
      candidates.pop_back()
    }

    candidates.push_back(gap)

    // Drop the gaps that come before the shortest stretch that ends here and is too wide.
    end = offsets[gap + 1]
    while end - offsets[candidates[0] + 1] > limit {
      decreases candidates.size
      invariant are_leaders(offsets, candidates.items(), start, gap + 1)
      invariant candidates.size > 0 and after_last(candidates.items(), start) == gap + 1

      spec start = candidates[0] + 1
      candidates.pop_front()
    }

    prove is_widest(offsets, candidates[0], start, gap + 1)
    if end - offsets[0] > limit { is_cut[candidates[0]] = true }

    // Any stretch that ends here and is too wide has the gap that was just cut.
    prove every first in 0..gap + 1 {
      if end - offsets[first] > limit { first <= candidates[0] <= gap and is_cut[candidates[0]] }
    }
  }

  is_cut
}

spec fn after_last(gaps: [Size], start: Int) -> Int {
  if gaps.size == 0 { start } else { gaps[gaps.size - 1] + 1 }
}

// True if each of the gaps is the widest of those that follow the one before it, up to `end`.
spec fn are_leaders(offsets: [Distance], gaps: [Size], start: Int, end: Int) -> Bool {
  every at, gap in gaps {
    start <= gap and is_widest(offsets, gap, if at == 0 { start } else { gaps[at - 1] + 1 }, end)
  }
}
