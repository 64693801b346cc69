// A caller's mistake has to stop the call, and not give rows that mean nothing.

import ragged { Extent }
import runtime
import sim
import tasks
import ./helpers { word }

// True if the call panics here, where the mistake is made, and not somewhere inside the package.
fn is_refused(call: concurrent fn()) -> Bool {
  sim.allow_panics(1)
  tasks.isolated(() => call()) catch stop {
    details = runtime.last_stop() else panic("a stop has details")
    return stop.reason == :panic and details.file.ends_with("refusals.tests")
  }

  false
}

test "a negative tolerance is refused, even with no items" {
  items = List.filled(each(0, 2), word("a", 0, 0))
  tolerance = each(Int.min_value(), -1, 0, Int.max_value())
  expect is_refused(() => { _ = ragged.rows(items, tolerance) }) == (tolerance < 0)
  expect is_refused(() => { _ = ragged.grid(items, tolerance, 0) }) == (tolerance < 0)
  expect is_refused(() => { _ = ragged.grid(items, 0, tolerance) }) == (tolerance < 0)
  expect is_refused(() => { _ = ragged.find_tilt(items, tolerance, 0) }) == (tolerance < 0)
}

test "a tilt out of range is refused, even with no items" {
  items = List.filled(each(0, 2), word("a", 0, 0))
  tilt = each(Int.min_value(), -201, -200, 200, 201, Int.max_value())
  is_allowed = -200 <= tilt <= 200
  expect is_refused(() => { _ = ragged.rows(items, 0, tilt) }) != is_allowed
  expect is_refused(() => { _ = ragged.grid(items, 0, 0, tilt) }) != is_allowed
}

test "a capacity under 1 is refused, even with no items" {
  items = List.filled(each(0, 2), word("a", 0, 0))
  capacity = each(Int.min_value(), -1, 0, 1, Int.max_value())
  expect is_refused(() => { _ = ragged.rows(items, 0, capacity: capacity) }) == (capacity < 1)
  expect is_refused(() => { _ = ragged.grid(items, 0, 0, capacity: capacity) }) == (capacity < 1)
}

test "a limit out of range is refused, even with no items" {
  items = List.filled(each(0, 2), word("a", 0, 0))
  limit = each(Int.min_value(), -1, 0, 200, 201, Int.max_value())
  expect is_refused(() => { _ = ragged.find_tilt(items, 0, limit) }) != (0 <= limit <= 200)
}

test "an extent that ends before it starts is refused" {
  start = each(Int.min_value(), 0, 1, Int.max_value())
  end = each(Int.min_value(), 0, 1, Int.max_value())
  expect is_refused(() => { _ = Extent { start, end } }) == (end < start)
}

test "an item's extent can't be changed to end before it starts" {
  end = each(-11, -10)
  was_refused = is_refused(() => {
    var item = word("a", 0, 0)
    item.x.end = end
    _ = ragged.rows([item], 0)
  })

  expect was_refused == (end < -10)
}
