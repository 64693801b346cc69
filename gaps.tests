fn pieces(
  offsets: [Distance],
  spread: Distance,
  capacity: Capacity = unlimited,
) -> List<List<Distance>> {
  is_cut = choose_cuts(offsets, Allowance { spread, capacity })
  var found = List<List<Distance>>()
  for at, offset in offsets {
    if at == 0 or is_cut[at - 1] { found.push([]) }
    found[found.size - 1].push(offset)
  }

  found
}

fn fits(piece: [Distance], spread: Distance, capacity: Capacity) -> Bool {
  piece[piece.size - 1] - piece[0] <= spread and piece.size <= capacity
}

// The spec's rule, as it's worded, with the choice among ties that NOTES.md gives.
fn model(offsets: [Distance], spread: Distance, capacity: Capacity) -> List<List<Distance>> {
  if offsets.is_empty() { return [] }
  if fits(offsets, spread, capacity) or offsets.min() == offsets.max() { return [copy offsets] }

  var best = 1
  for at in 2..offsets.size {
    gap = offsets[at] - offsets[at - 1]
    widest = offsets[best] - offsets[best - 1]
    if gap > widest or (gap == widest and fits(offsets[..at], spread, capacity)) { best = at }
  }

  model(offsets[..best], spread, capacity) + model(offsets[best..], spread, capacity)
}

fn offsets_with_gaps(gaps: [u8]) -> List<Distance> {
  var offsets: List<Distance> = [0]
  for gap in gaps { offsets.push(offsets[offsets.size - 1] + gap) }
  offsets
}

test "a list that fits isn't cut" {
  expect pieces([], 0) == []
  expect pieces([0], 0) == [[0]]
  expect pieces([0, 1, 5], 5) == [[0, 1, 5]]
}

test "a list that's too wide is cut at its widest gap, and not where it gets too wide" {
  expect pieces([0, 1, 4, 5, 6], 5) == [[0, 1], [4, 5, 6]]
}

test "a piece that's still too wide is cut again" {
  expect pieces([0, 2, 5, 9], 4) == [[0, 2], [5], [9]]
}

test "evenly spaced offsets make full pieces" {
  expect pieces([0, 1, 2, 3, 4, 5, 6], 2) == [[0, 1, 2], [3, 4, 5], [6]]
}

test "equal offsets stay together, even when no spread is allowed" {
  expect pieces([0, 0, 1, 1, 1], 0) == [[0, 0], [1, 1, 1]]
}

test "a list that's too full is cut at its widest gap, and not where it fills up" {
  expect pieces([0, 5, 6, 7], 100, capacity: 3) == [[0], [5, 6, 7]]
}

test "equal offsets stay together, even when they're too many" {
  expect pieces([0, 1, 1, 1, 2], 100, capacity: 2) == [[0], [1, 1, 1], [2]]
}

test "every list of up to seven small gaps is cut as the model cuts it" {
  capacity = each(1, 2, 3, 4, 5, 6, 7, unlimited)
  spread = each(0, 1, 2, 3, 4, 5, 6, 18)
  for count in 0..=7 {
    for code in 0..1 << (2 * count) {
      offsets = offsets_with_gaps(List.filled_by(count, at => u8((code >> (2 * at)) % 4)))
      expect pieces(offsets, spread, capacity) == model(offsets, spread, capacity)
    }
  }
}

type SmallCapacity = Int where 1 <= it <= 12

test "longer lists are cut as the model cuts them" (
  gaps: List<u8>,
  any_spread: u8,
  any_capacity: SmallCapacity,
) {
  // Narrow gaps tie more often.
  for widths in [gaps, gaps.map(gap => gap % 5), gaps.map(gap => gap % 3)] {
    offsets = offsets_with_gaps(widths)
    for spread in [any_spread, any_spread % 16] {
      for capacity in [unlimited, any_capacity] {
        expect pieces(offsets, spread, capacity) == model(offsets, spread, capacity)
      }
    }
  }
}
