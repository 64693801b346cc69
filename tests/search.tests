import ragged { Extent, Item, find_tilt }
import ./helpers { centered, far_corners, lines, point, tilted_form, word }

test "a form's tilt is found, or the best one within the limit" {
  (limit, tilt) = each((100, 50), (40, 40), (30, 0), (0, 0))
  expect find_tilt(tilted_form(), 10, limit) == tilt

  mirrored =
    tilted_form().map(item => Item { ..item, x: Extent.between(-item.x.start, -item.x.end) })
  expect find_tilt(mirrored, 10, limit) == -tilt
}

test "among tilts that are as good, the one nearest 0 is found, and then the positive one" {
  points: List<Item<Text>> = [point("a", 0, 0), point("b", 1000, -30)]
  even = points + [point("c", 1000, 30)]
  expect lines(even, 0, tilt: each(30, -30)).size == 2
  expect find_tilt(even, 0, limit: 50) == 30
  expect find_tilt(points + [point("c", 1000, 31)], 0, limit: 50) == -30
}

test "a page with no width has a tilt of 0" {
  column = [word("a", 70, 0), word("b", 70, 3), point("c", 70, 40)]
  expect find_tilt(column[..each(0, 1, 3)], each(0, 5), limit: each(50, 200)) == 0
}

test "the farthest positions can be searched" {
  expect find_tilt(far_corners(), 0, limit: 200) == 0
}

test "the rule is kept for a plain list, though it joins two of its lines" {
  list = [word("Tea", 15, 0), word("Self-raising flour, the large bag", 115, 20)]
  expect find_tilt(list, 10, limit: 100) == 100
  expect lines(list, 10, tilt: 100).size == 1
  expect find_tilt(list, 10, limit: 99) == 0
}

// A heading at the left, twenty names with their prices, and a total at the right. It has no tilt.
fn bill() -> List<Item<Text>> {
  var boxes: List<Item<Text>> = [centered("Items", 0, 0, 80, 20)]
  for n in 1..=20 {
    boxes.push(centered("name {n}", 0, 30 * n, 80, 20))
    boxes.push(centered("price {n}", 1000, 30 * n, 80, 20))
  }

  boxes + [centered("total", 1000, 630, 80, 20)]
}

test "a bill is read correctly if the limit is too low for a name to reach the next price" {
  expect find_tilt(bill(), 10, limit: 19) == 0

  pairs = List.filled_by(20, at => "name {at + 1} price {at + 1}")
  expect lines(bill(), 10) == ["Items"] + pairs + ["total"]
}

test "at a higher limit, the tilt that's found gives each name on a bill the next line's price" {
  expect find_tilt(bill(), 10, limit: 35) == 30

  pairs = List.filled_by(19, at => "name {at + 1} price {at + 2}")
  expect lines(bill(), 10, tilt: 30) == ["Items price 1"] + pairs + ["name 20 total"]
  for row in ragged.grid(bill(), 10, 40, tilt: 30).rows {
    expect not row.any(e => e.straddles_rows or e.straddles_columns or e.shares_cell)
  }
}

test "the search counts rows with no capacity, so its tilt can spoil a form that needs one" {
  printed = [point("a", 0, 0), point("b", 1000, 0), point("c", 0, 12), point("d", 1000, 12)]
  written = [point("e", 0, 50), point("f", 1000, 68), point("g", 0, 100), point("h", 1000, 118)]
  form = printed[..] + written
  expect lines(form, 20, capacity: 2) == ["a b", "c d", "e f", "g h"]
  expect find_tilt(form, 20, limit: 100) == 8
  expect lines(form, 20, tilt: 8, capacity: 2) == ["b", "a d", "c", "e f", "g h"]
}
