// Decides where to cut a sorted list of offsets, so that no piece is too wide or too full.
//
// The rule is to cut the list at its widest gap, and then each piece that still overflows. Done in
// that order it can take quadratic time, as it does when each gap is wider than the last. The same
// cuts come from one pass, which cuts the widest gap in each of the shortest stretches that
// overflow.

part proofs/gaps

// The distance between two centers, in steps. Any Int can be a coordinate, so it needs 76 bits.
pub type Distance = i128 where 0 <= it <= 1 << 76

// How many items fit in one row.
pub type Capacity = Int where it >= 1

// No list is this long.
pub const unlimited: Capacity = Int.max_value()

// How wide a piece may spread, and how many offsets it may hold.
pub data Allowance { spread: Distance, capacity: Capacity = unlimited }

// True if the stretch from offset `first` to offset `last` has to be cut. Equal offsets are never
// parted, so one that's too full is only cut if it has some spread.
fn must_cut(offsets: [Distance], allowance: Allowance, first: Int, last: Int) -> Bool {
  is_too_full = last - first >= allowance.capacity
  offsets[last] - offsets[first] > if is_too_full { 0 } else { allowance.spread }
}

// Gap number n lies between offsets n and n + 1.
fn width(offsets: [Distance], gap: Int) -> i128 { offsets[gap + 1] - offsets[gap] }

// True if the stretch is too wide, or has too many offsets and they aren't all equal.
pub spec fn overflows(offsets: [Distance], allowance: Allowance, first: Int, last: Int) -> Bool {
  offsets[last] - offsets[first] > allowance.spread
    or (last - first + 1 > allowance.capacity and offsets[first] < offsets[last])
}

// True if no gap between offsets `first` and `last` is wider than this one.
pub spec fn is_widest(offsets: [Distance], gap: Int, first: Int, last: Int) -> Bool {
  0 <= first <= gap < last < offsets.size and every other in first..last {
    offsets[other + 1] - offsets[other] <= offsets[gap + 1] - offsets[gap]
  }
}

// True if the gap is the widest in some stretch that overflows.
pub spec fn deserves_cut(offsets: [Distance], allowance: Allowance, gap: Int) -> Bool {
  any first in 0..offsets.size {
    any last in 0..offsets.size {
      is_widest(offsets, gap, first, last) and overflows(offsets, allowance, first, last)
    }
  }
}

// True if the gap would be cut ahead of the others in this stretch. It's the last of the widest,
// and none of those before it is cut, which would have made this cut needless.
spec fn wins(offsets: [Distance], cuts: [Bool], gap: Int, first: Int, last: Int) -> Bool {
  is_widest(offsets, gap, first, last) and last <= cuts.size and every other in first..last {
    if other > gap or (other < gap and cuts[other]) { is_narrower(offsets, other, gap) }
  }
}

spec fn is_narrower(offsets: [Distance], gap: Int, other: Int) -> Bool {
  offsets[gap + 1] - offsets[gap] < offsets[other + 1] - offsets[other]
}

// True if the gap wins in some stretch that overflows.
spec fn needs_cut(offsets: [Distance], cuts: [Bool], allowance: Allowance, gap: Int) -> Bool {
  any first in 0..offsets.size {
    any last in 0..offsets.size {
      wins(offsets, cuts, gap, first, last) and overflows(offsets, allowance, first, last)
    }
  }
}

// True if each stretch that overflows, up to offset `end`, is cut at one of its widest gaps.
pub spec fn are_enough(offsets: [Distance], cuts: [Bool], allowance: Allowance, end: Int) -> Bool {
  every last in 0..min(end + 1, offsets.size) {
    every first in 0..last {
      if overflows(offsets, allowance, first, last) { cuts_widest(offsets, cuts, first, last) }
    }
  }
}

spec fn cuts_widest(offsets: [Distance], cuts: [Bool], first: Int, last: Int) -> Bool {
  any gap in 0..cuts.size { cuts[gap] and is_widest(offsets, gap, first, last) }
}

pub spec fn are_needed(offsets: [Distance], cuts: [Bool], allowance: Allowance) -> Bool {
  every gap, is_cut in cuts {
    if is_cut { needs_cut(offsets, cuts, allowance, gap) }
  }
}

// Returns whether to cut each gap.
pub fn choose_cuts(offsets: [Distance], allowance: Allowance) -> List<Bool> {
  require offsets.is_sorted()

  claim result.size == max(offsets.size - 1, 0)

  // Together these leave no choice, even among gaps that tie.
  claim are_needed(offsets, result, allowance)
  claim are_enough(offsets, result, allowance, result.size)

  // The next two follow from those, in the simpler forms that callers' proofs use.
  claim every gap, is_cut in result {
    if is_cut { deserves_cut(offsets, allowance, gap) }
  }

  claim every last in 0..offsets.size {
    every first in 0..last {
      if overflows(offsets, allowance, first, last) {
        any gap in first..last { result[gap] }
      }
    }
  }

  var is_cut = List.filled(max(offsets.size - 1, 0), false)

  // The gaps that may yet be the widest in a stretch, from the first and widest to the last.
  var candidates = Deque<Size>()
  spec var start = 0  // Where that stretch starts.

  for gap in 0..is_cut.size {
    invariant 0 <= start <= gap and (start == 0 or overflows(offsets, allowance, start, gap))
    invariant are_leaders(offsets, is_cut, candidates.items(), start, gap)
    invariant follow_cuts(candidates.items(), is_cut, gap)
    invariant after_last(candidates.items(), start) == gap

    // The cuts so far are all needed, and are enough for the stretches that have ended.
    invariant are_needed(offsets, is_cut, allowance)
    invariant are_enough(offsets, is_cut, allowance, gap)

    // A tie goes to a gap that's already cut, or else to the later one, which keeps pieces full.
    gap_width = width(offsets, gap)
    while candidates.last() is some(rival) {
      decreases candidates.size
      invariant are_leaders(offsets, is_cut, candidates.items(), start, gap)

      rival_width = width(offsets, rival)
      if rival_width > gap_width or (rival_width == gap_width and is_cut[rival]) { break }
      candidates.pop_back()
    }

    proof joins_leaders(offsets, is_cut, candidates.items(), start, gap)
    candidates.push_back(gap)

    // Drop the gaps that come before the shortest stretch that ends here and overflows.
    while candidates.size > 1 and must_cut(offsets, allowance, candidates[0] + 1, gap + 1) {
      decreases candidates.size
      invariant are_leaders(offsets, is_cut, candidates.items(), start, gap + 1)
      invariant candidates.size > 0 and after_last(candidates.items(), start) == gap + 1

      spec start = candidates[0] + 1
      candidates.pop_front()
    }

    spec before = is_cut
    if must_cut(offsets, allowance, 0, gap + 1) {
      is_cut[candidates[0]] = true
      proof cut_keeps_leaders(offsets, before, is_cut, candidates.items(), start, gap + 1)

      // The new cut is needed, and is enough for the stretches that end here.
      proof cut_is_needed(offsets, before, is_cut, allowance, candidates[0], start, gap + 1)
      proof cut_is_enough(offsets, before, is_cut, allowance, candidates[0], start, gap)
    }
  }

  is_cut
}

// Only one choice of cuts meets the claims of `choose_cuts`, so they catch any other answer.
pub proof fn cuts_are_unique(offsets: [Distance], allowance: Allowance, a: [Bool], b: [Bool]) {
  require a.size == max(offsets.size - 1, 0), b.size == a.size
  require are_needed(offsets, a, allowance), are_enough(offsets, a, allowance, a.size)
  require are_needed(offsets, b, allowance), are_enough(offsets, b, allowance, b.size)

  claim a == b

  first_cuts_agree(offsets, a, b, allowance, a.size)
}

// True if these cuts leave no piece with more offsets than the capacity.
pub spec fn leave_room(cuts: [Bool], capacity: Int) -> Bool {
  every last in 0..=cuts.size {
    every first in 0..last {
      if last - first >= capacity {
        any gap in first..last { cuts[gap] }
      }
    }
  }
}

// The cuts that are right with no capacity are right for any that their pieces fit.
pub proof fn cuts_ignore_ample_capacity(offsets: [Distance], cuts: [Bool], allowance: Allowance) {
  spec uncapped = Allowance { spread: allowance.spread }

  require offsets.is_sorted(), cuts.size == offsets.size - 1, leave_room(cuts, allowance.capacity)
  require are_needed(offsets, cuts, uncapped), are_enough(offsets, cuts, uncapped, cuts.size)

  claim are_needed(offsets, cuts, allowance)
  claim are_enough(offsets, cuts, allowance, cuts.size)

  prove every last in 0..offsets.size {
    every first in 0..last {
      every gap in first..last {
        if cuts[gap] { cuts_widest(offsets, cuts, first, last) }
      }
    }
  } by {
    widest_is_cut_too(offsets, cuts, uncapped, gap, first, last)
  }
}
