import ragged { Extent, Item, find_tilt }
import ./helpers { far_corners, lines, point, tilted_form, word }

test "a form's tilt is found, or the best one within the limit" {
  (limit, tilt) = each((100, 50), (40, 40), (30, 0), (0, 0))
  expect find_tilt(tilted_form(), 10, limit) == tilt

  mirrored =
    tilted_form().map(item => Item { ..item, x: Extent.between(-item.x.start, -item.x.end) })
  expect find_tilt(mirrored, 10, limit) == -tilt
}

test "among tilts that are as good, the one nearest 0 is found, and then the positive one" {
  points: List<Item<Text>> = [point("a", 0, 0), point("b", 1000, -30)]
  even = points + [point("c", 1000, 30)]
  expect lines(even, 0, tilt: each(30, -30)).size == 2
  expect find_tilt(even, 0, limit: 50) == 30
  expect find_tilt(points + [point("c", 1000, 31)], 0, limit: 50) == -30
}

test "a page with no width has a tilt of 0" {
  column = [word("a", 70, 0), word("b", 70, 3), point("c", 70, 40)]
  expect find_tilt(column[..each(0, 1, 3)], each(0, 5), limit: each(50, 200)) == 0
}

test "the farthest positions can be searched" {
  expect find_tilt(far_corners(), 0, limit: 200) == 0
}

test "the rule is kept for a plain list, though it joins two of its lines" {
  list = [word("Tea", 15, 0), word("Self-raising flour, the large bag", 115, 20)]
  expect find_tilt(list, 10, limit: 100) == 100
  expect lines(list, 10, tilt: 100).size == 1
  expect find_tilt(list, 10, limit: 99) == 0
}
