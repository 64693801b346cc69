// The terms for claims about where an item is. In steps, a center (x, y) counts as being at
// (x + tilt × y / 1000, y − tilt × x / 1000). The 2,000 steps in a unit and the 1,000 in a half
// unit are written out, so that a slip in tilt.stet's constants can't change the claims too.

part of ragged

spec fn straight_x<T>(item: Item<T>, tilt: Int) -> Int {
  1000 * (item.x.start + item.x.end) + tilt * (item.y.start + item.y.end)
}

spec fn straight_y<T>(item: Item<T>, tilt: Int) -> Int {
  1000 * (item.y.start + item.y.end) - tilt * (item.x.start + item.x.end)
}

spec fn in_steps(units: Int) -> Int { 2000 * units }

spec fn length(extent: Extent) -> Int { extent.end - extent.start }

// True if a point that's this many steps from an extent's center is strictly inside it.
spec fn reaches_past(extent: Extent, offset: Int) -> Bool {
  -in_steps(length(extent)) < 2 * offset < in_steps(length(extent))
}
