import ragged { Extent, Item }
import ./helpers { boxed, lines, point, word }

test "words at slightly different heights read as lines" {
  words = [
    word("Lovelace", 90, 98),
    word("1815", 50, 119),
    word("Name:", 10, 100),
    word("Born:", 10, 121),
    word("Ada", 50, 102),
  ]

  expect lines(words, 5) == ["Name: Ada Lovelace", "Born: 1815"]
}

test "no items make no rows" { expect lines([], 5) == [] }

test "a chain of near heights is split at its widest gap" {
  // c is near b, and b is near a, but c isn't near a.
  expect lines([word("a", 90, 0), word("b", 50, 4), word("c", 10, 7)], 5) == ["a", "c b"]
}

test "centers may spread as wide as the tolerance, but not half a unit wider" {
  expect lines([boxed("a", 0, 1, 0, 10), boxed("b", 2, 3, 3, 13)], 3) == ["a b"]
  expect lines([boxed("a", 0, 1, 0, 10), boxed("b", 2, 3, 3, 14)], 3) == ["a", "b"]
  expect lines([boxed("a", 0, 1, -10, 0), boxed("b", 2, 3, -14, -3)], 3) == ["b", "a"]
}

test "items with equal centers share a row, whatever their heights" {
  expect lines([boxed("tall", 5, 6, 0, 100), boxed("flat", 0, 1, 50, 50)], 0) == ["flat tall"]
}

test "a row is ordered by centers, and not by left edges" {
  expect lines([boxed("wide", 0, 100, 0, 1), boxed("narrow", 10, 20, 0, 1)], 0) == ["narrow wide"]
}

test "items at one spot go by height, then width, then tallness, then value" {
  items = [
    boxed("lower", 0, 10, 1, 11),
    boxed("b", 0, 10, 0, 10),
    boxed("a", 0, 10, 0, 10),
    boxed("taller", 0, 10, -1, 11),
    boxed("wider", -1, 11, 0, 10),
  ]

  expect lines(items, 1) == ["wider taller a b lower"]
  expect lines(items.reversed(), 1) == ["wider taller a b lower"]
}

test "an item that's given twice comes back twice" {
  expect lines([word("a", 0, 0), word("a", 0, 0)], 0) == ["a a"]
}

test "any Int can be an edge or a tolerance" {
  low = Int.min_value()
  high = Int.max_value()
  items = [
    boxed("last", low, low, high, high),
    boxed("all", low, high, low, high),
    boxed("first", high, high, low, low),
  ]

  expect lines(items, 0) == ["first", "all", "last"]
  expect lines(items, high) == ["first", "all", "last"]
  expect lines([boxed("b", high, high, 0, 0), boxed("a", low, low, high, high)], high) == ["a b"]
}

expect Extent.between(7, -2) == Extent { start: -2, end: 7 }

fn straddlers(items: [Item<Text>], tolerance: ragged.Tolerance) -> List<Text> {
  entries = ragged.rows(items, tolerance).flat_map(row => copy row)
  entries.filter(entry => entry.straddles_rows).map(entry => entry.item.value)
}

test "a tall item stays in the row of its center, and is flagged" {
  items = [word("a", 0, 0), word("b", 0, 20), word("c", 0, 40), boxed("stamp", 50, 90, -3, 45)]
  expect lines(items, 2) == ["a", "b stamp", "c"]
  expect straddlers(items, 2) == ["stamp"]
}

test "lines that overlap a little aren't flagged" {
  expect straddlers([word("a", 0, 0), word("b", 0, 8)], 2) == []
}

test "an item has to pass the nearest center of the next row, and not just touch it" {
  others = [word("a", 0, 0), word("b", 30, 2), word("c", 0, 40), word("d", 30, 42)]
  expect straddlers(others + [boxed("e", 0, 1, 2, 40)], 2) == []
  expect straddlers(others + [boxed("e", 0, 1, 1, 39)], 2) == ["e"]
  expect straddlers(others + [boxed("e", 0, 1, 3, 41)], 2) == ["e"]
}

test "nothing straddles when there's only one row" {
  expect straddlers([word("a", 0, 0), boxed("tall", 0, 1, -900, 902)], 2) == []
}

test "a distant speck can change where a line is split, and nothing is flagged" {
  points = [point("a", 0, 0), point("b", 0, 5), point("c", 100, 9)]
  expect lines(points, 4) == ["a", "b c"]

  specked = points[..] + [point("s", 900, 2)]
  expect lines(specked, 4) == ["a s", "b", "c"]
  expect straddlers(specked, 4) == []
}
