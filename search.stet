// Finds a page's tilt by trying each one. The count of rows can rise and fall from one tilt to the
// next, so a search that skipped some could miss the best.

part of ragged

// The steepest tilt to try, in either direction.
pub type TiltLimit = Int where 0 <= it <= 200

// Returns the tilt within the limit that gives the fewest rows. A tie goes to the one whose rows'
// spreads add up to the least, then to the one nearest 0, and then to the positive one.
//
// This is a guess. A false tilt can give fewer rows than the real one, even on a bill where nearly
// every line has two items. README.md says how to guard against that.
pub fn find_tilt<T>(items: [Item<T>], tolerance: Tolerance, limit: TiltLimit) -> Tilt {
  claim never panics
  claim terminates
  claim -limit <= result <= limit

  // The laws in laws/search.stet follow from this.
  claim every tilt in -limit..=limit { is_no_worse(items, tolerance, result, tilt) }

  var best: Tilt = limit, best_rank = rank(items, tolerance, limit)
  for tilt in -limit..limit {
    invariant -limit <= best <= limit and best_rank == rank(items, tolerance, best)
    invariant is_no_worse(items, tolerance, best, limit)
    invariant every earlier in -limit..tilt { is_no_worse(items, tolerance, best, earlier) }

    tilt_rank = rank(items, tolerance, tilt)
    if tilt_rank < best_rank { (best, best_rank) = (tilt, tilt_rank) }
  }

  best
}

// The better tilt has the lesser rank, and no two tie.
fn rank<T>(items: [Item<T>], tolerance: Tolerance, tilt: Tilt) -> (Size, i128, Int, Bool) {
  claim never panics
  claim terminates

  row_bands = settle(centers_y(items, tilt), tolerance)
  (row_bands.count, row_bands.total_spread(), tilt.abs(), tilt < 0)
}

spec fn is_no_worse<T>(items: [Item<T>], tolerance: Tolerance, tilt: Tilt, other: Tilt) -> Bool {
  rank(items, tolerance, tilt) returns _
    and rank(items, tolerance, other) returns _
    and rank(items, tolerance, tilt) <= rank(items, tolerance, other)
}
