// Neither shuffling the centers nor shifting them all changes the borders.

part of bands

pub proof fn ignores_order(centers: [Position], shuffled: [Position], allowance: Allowance) {
  require is_permutation(shuffled, centers), centers.size <= Size.max_items()

  claim identical(Bands.new(shuffled, allowance), Bands.new(centers, allowance))

  prove identical(shuffled.sorted(), centers.sorted())
}

pub spec fn Bands.is_shifted_to(self, moved: Bands, shift: Int) -> Bool {
  identical(moved.borders, @borders) and moved.end == @end and moved.origin == @origin + shift
}

// `Bands.new` isn't proved to return, and the steps need both calls to. They may suppose so because
// the one claim always makes both. With more claims here, an importer's proof got stuck.
pub proof fn follows_shift(
  centers: [Position],
  moved: [Position],
  shift: i128,
  allowance: Allowance,
) {
  require moved.size == centers.size, every at, center in centers { moved[at] == center + shift }
  require 0 < centers.size <= Size.max_items()

  claim Bands.new(centers, allowance).is_shifted_to(Bands.new(moved, allowance), shift)

  sorting_follows_shift(centers, moved, shift)

  // With this lemma's steps written out here, an importer's proof got stuck.
  borders_follow_offsets(centers, moved, allowance)
}

proof fn borders_follow_offsets(centers: [Position], moved: [Position], allowance: Allowance) {
  require 0 < centers.size <= Size.max_items(), moved.size == centers.size

  spec sorted = centers.sorted()
  spec sorted_moved = moved.sorted()

  require identical(offsets_from(sorted_moved[0], sorted_moved), offsets_from(sorted[0], sorted))

  claim identical(Bands.new(moved, allowance).borders, Bands.new(centers, allowance).borders)
}

proof fn sorting_follows_shift(centers: [Position], moved: [Position], shift: i128) {
  require moved.size == centers.size, every at, center in centers { moved[at] == center + shift }
  require centers.size <= Size.max_items()

  claim every at in 0..centers.size { moved.sorted()[at] == centers.sorted()[at] + shift }

  left = moved.sorted().map(center => center + 0)
  right = centers.sorted().map(center => center + shift)
  permutation_sorted(left, right, (a, b) => a < b)
}
