import ragged { Extent }
import ./helpers { boxed, lines, word }

test "words at slightly different heights read as lines" {
  words = [
    word("Lovelace", 90, 98),
    word("1815", 50, 119),
    word("Name:", 10, 100),
    word("Born:", 10, 121),
    word("Ada", 50, 102),
  ]

  expect lines(words, 5) == ["Name: Ada Lovelace", "Born: 1815"]
}

test "no items make no rows" { expect lines([], 5) == [] }

test "a chain of near heights is split at its widest gap" {
  // c is near b, and b is near a, but c isn't near a.
  expect lines([word("a", 90, 0), word("b", 50, 4), word("c", 10, 7)], 5) == ["a", "c b"]
}

test "centers may spread as wide as the tolerance, but not half a unit wider" {
  expect lines([boxed("a", 0, 1, 0, 10), boxed("b", 2, 3, 3, 13)], 3) == ["a b"]
  expect lines([boxed("a", 0, 1, 0, 10), boxed("b", 2, 3, 3, 14)], 3) == ["a", "b"]
  expect lines([boxed("a", 0, 1, -10, 0), boxed("b", 2, 3, -14, -3)], 3) == ["b", "a"]
}

test "items with equal centers share a row, whatever their heights" {
  expect lines([boxed("tall", 5, 6, 0, 100), boxed("flat", 0, 1, 50, 50)], 0) == ["flat tall"]
}

test "a row is ordered by centers, and not by left edges" {
  expect lines([boxed("wide", 0, 100, 0, 1), boxed("narrow", 10, 20, 0, 1)], 0) == ["narrow wide"]
}

test "items at one spot go by height, then width, then tallness, then value" {
  items = [
    boxed("lower", 0, 10, 1, 11),
    boxed("b", 0, 10, 0, 10),
    boxed("a", 0, 10, 0, 10),
    boxed("taller", 0, 10, -1, 11),
    boxed("wider", -1, 11, 0, 10),
  ]

  expect lines(items, 1) == ["wider taller a b lower"]
  expect lines(items.reversed(), 1) == ["wider taller a b lower"]
}

test "an item that's given twice comes back twice" {
  expect lines([word("a", 0, 0), word("a", 0, 0)], 0) == ["a a"]
}

test "any Int can be an edge or a tolerance" {
  low = Int.min_value()
  high = Int.max_value()
  items = [
    boxed("last", low, low, high, high),
    boxed("all", low, high, low, high),
    boxed("first", high, high, low, low),
  ]

  expect lines(items, 0) == ["first", "all", "last"]
  expect lines(items, high) == ["first", "all", "last"]
  expect lines([boxed("b", high, high, 0, 0), boxed("a", low, low, high, high)], high) == ["a b"]
}

expect Extent.between(7, -2) == Extent { start: -2, end: 7 }
