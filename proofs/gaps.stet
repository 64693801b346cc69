// The steps that show that one pass makes just the cuts that the rule asks for.

part of gaps

spec fn after_last(gaps: [Size], start: Int) -> Int {
  if gaps.size == 0 { start } else { gaps[gaps.size - 1] + 1 }
}

// True if a later gap doesn't take this one's place.
spec fn holds_off(offsets: [Distance], cuts: [Bool], gap: Int, later: Int) -> Bool {
  is_narrower(offsets, later, gap) or (cuts[gap] and not is_narrower(offsets, gap, later))
}

// This is like `wins`, but a gap that's already cut keeps its lead over later ones that tie.
spec fn leads(offsets: [Distance], cuts: [Bool], gap: Int, first: Int, last: Int) -> Bool {
  is_widest(offsets, gap, first, last) and last <= cuts.size and every other in first..last {
    if (other > gap and not cuts[gap]) or (other < gap and cuts[other]) {
      is_narrower(offsets, other, gap)
    }
  }
}

// True if each of the gaps leads those that follow the one before it, up to `end`.
spec fn are_leaders(offsets: [Distance], cuts: [Bool], gaps: [Size], start: Int, end: Int) -> Bool {
  every at, gap in gaps {
    start <= gap and leads(offsets, cuts, gap, if at == 0 { start } else { gaps[at - 1] + 1 }, end)
  }
}

// True if no cut so far comes after one of the gaps, or after `end`.
spec fn follow_cuts(gaps: [Size], cuts: [Bool], end: Int) -> Bool {
  every other, is_cut in cuts {
    if is_cut {
      other < end and every gap in gaps { other <= gap }
    }
  }
}

proof fn leaders_ascend(
  offsets: [Distance],
  cuts: [Bool],
  gaps: [Size],
  start: Int,
  end: Int,
  earlier: Int,
  later: Int,
) {
  require are_leaders(offsets, cuts, gaps, start, end), 0 <= earlier <= later < gaps.size
  decreases later

  claim gaps[earlier] <= gaps[later]

  if earlier < later {
    leaders_ascend(offsets, cuts, gaps, start, end, earlier, later - 1)
  }
}

proof fn joins_leaders(offsets: [Distance], cuts: [Bool], gaps: [Size], start: Int, gap: Size) {
  require are_leaders(offsets, cuts, gaps, start, gap), start <= gap
  require wins(offsets, cuts, gap, after_last(gaps, start), gap + 1)
  require if gaps.size > 0 { holds_off(offsets, cuts, gaps[gaps.size - 1], gap) }

  claim are_leaders(offsets, cuts, gaps + [gap], start, gap + 1)

  prove every at, leader in gaps {
    leads(offsets, cuts, leader, if at == 0 { start } else { gaps[at - 1] + 1 }, gap + 1)
  } by {
    leaders_ascend(offsets, cuts, gaps, start, gap, at, gaps.size - 1)
  }
}

proof fn cut_keeps_leaders(
  offsets: [Distance],
  before: [Bool],
  cuts: [Bool],
  gaps: [Size],
  start: Int,
  end: Int,
) {
  require are_leaders(offsets, before, gaps, start, end), follow_cuts(gaps, before, end - 1)
  require gaps.size > 0, gaps[0] < before.size, cuts == before.with_item_at(gaps[0], true)

  claim are_leaders(offsets, cuts, gaps, start, end)
  claim follow_cuts(gaps, cuts, end)
}

proof fn cut_is_needed(
  offsets: [Distance],
  before: [Bool],
  cuts: [Bool],
  allowance: Allowance,
  cut: Int,
  start: Int,
  end: Int,
) {
  require are_needed(offsets, before, allowance), leads(offsets, before, cut, start, end)
  require overflows(offsets, allowance, start, end), cuts == before.with_item_at(cut, true)
  require every other, is_cut in before {
    if is_cut { other <= cut }
  }

  claim are_needed(offsets, cuts, allowance)

  // The earlier cuts are still needed.
  prove every gap, is_cut in cuts {
    if is_cut { needs_cut(offsets, cuts, allowance, gap) }
  } by {
    // No need depends on a later cut.
    need_ignores_later_cuts(offsets, before, cuts, allowance, gap)
  }
}

proof fn need_ignores_later_cuts(
  offsets: [Distance],
  before: [Bool],
  cuts: [Bool],
  allowance: Allowance,
  gap: Int,
) {
  require needs_cut(offsets, before, allowance, gap), gap < cuts.size, cuts.size == before.size
  require every other in 0..gap { cuts[other] == before[other] }

  claim needs_cut(offsets, cuts, allowance, gap)
}

// The new cut is a widest gap of each stretch that ends with this gap, unless an earlier cut is.
proof fn cut_is_enough(
  offsets: [Distance],
  before: [Bool],
  cuts: [Bool],
  allowance: Allowance,
  cut: Int,
  start: Int,
  gap: Int,
) {
  require offsets.is_sorted(), is_widest(offsets, cut, start, gap + 1), gap < before.size
  require overflows(offsets, allowance, start, gap + 1),
    not overflows(offsets, allowance, cut + 1, gap + 1)
  require are_enough(offsets, before, allowance, gap), cuts == before.with_item_at(cut, true)

  claim are_enough(offsets, cuts, allowance, gap + 1)

  prove every first in 0..gap + 1 {
    if overflows(offsets, allowance, first, gap + 1) { cuts_widest(offsets, cuts, first, gap + 1) }
  } by {
    prove first <= cut and cuts[cut]
    prove if not overflows(offsets, allowance, first, gap) {
      is_widest(offsets, cut, first, gap + 1)
    } by {
      dropped_gaps_are_no_wider(offsets, allowance, first, start, gap)
    }

    prove if overflows(offsets, allowance, first, gap) { cuts_widest(offsets, cuts, first, gap) }
  }
}

// If a stretch only overflows once this gap is added, and then does without its first few gaps,
// those are no wider than this one. Either this gap makes up for their spread, or they have none.
proof fn dropped_gaps_are_no_wider(
  offsets: [Distance],
  allowance: Allowance,
  first: Size,
  start: Size,
  gap: Size,
) {
  require offsets.is_sorted(), first <= gap, start <= gap, gap + 1 < offsets.size
  require not overflows(offsets, allowance, first, gap),
    overflows(offsets, allowance, start, gap + 1)

  claim every other in first..start { not is_narrower(offsets, gap, other) }
}

proof fn first_cuts_agree(
  offsets: [Distance],
  a: [Bool],
  b: [Bool],
  allowance: Allowance,
  count: Int,
) {
  require 0 <= count <= a.size, b.size == a.size
  require are_needed(offsets, a, allowance), are_enough(offsets, a, allowance, a.size)
  require are_needed(offsets, b, allowance), are_enough(offsets, b, allowance, b.size)
  decreases count

  claim every gap in 0..count { a[gap] == b[gap] }

  if count > 0 {
    last = count - 1
    first_cuts_agree(offsets, a, b, allowance, last)
  }
}

// A stretch that's cut anywhere is cut at one of its widest gaps, even if it doesn't overflow.
proof fn widest_is_cut_too(
  offsets: [Distance],
  cuts: [Bool],
  allowance: Allowance,
  cut: Int,
  first: Int,
  last: Int,
) {
  require offsets.is_sorted(), cuts.size == offsets.size - 1
  require are_needed(offsets, cuts, allowance), are_enough(offsets, cuts, allowance, cuts.size)
  require 0 <= first <= cut < last < offsets.size, cuts[cut]

  claim cuts_widest(offsets, cuts, first, last)

  prove every from in 0..offsets.size {
    every to in 0..offsets.size {
      if is_widest(offsets, cut, from, to) and overflows(offsets, allowance, from, to) {
        cuts_widest(offsets, cuts, first, last)
      }
    }
  } by {
    // Join it to the stretch that needed the cut, which has no gap that's wider than the cut.
    joined_stretch_is_cut(offsets, cuts, allowance, min(first, from), from, to, max(last, to))
  }
}

proof fn joined_stretch_is_cut(
  offsets: [Distance],
  cuts: [Bool],
  allowance: Allowance,
  first: Int,
  from: Int,
  to: Int,
  last: Int,
) {
  require offsets.is_sorted(), cuts.size == offsets.size - 1
  require are_enough(offsets, cuts, allowance, cuts.size)
  require 0 <= first <= from < to <= last < offsets.size, overflows(offsets, allowance, from, to)

  claim cuts_widest(offsets, cuts, first, last)

  prove overflows(offsets, allowance, first, last)
}
