import ragged { Extent, Item }

// A word that's 20 wide and 10 tall, around this center.
pub fn word(text: Str, x: Int, y: Int) -> Item<Text> {
  Item { value: text, x: Extent.between(x - 10, x + 10), y: Extent.between(y - 5, y + 5) }
}

pub fn boxed(text: Str, left: Int, right: Int, top: Int, bottom: Int) -> Item<Text> {
  Item { value: text, x: Extent.between(left, right), y: Extent.between(top, bottom) }
}

pub fn point(text: Str, x: Int, y: Int) -> Item<Text> { boxed(text, x, x, y, y) }

// Two lines of two words, at a tilt of 50.
pub fn tilted_form() -> List<Item<Text>> {
  centers = [("Name:", 100, 100), ("Ada", 900, 140), ("Born:", 98, 140), ("1815", 898, 180)]
  centers.map(((text, x, y)) => boxed(text, x - 40, x + 40, y - 10, y + 10))
}

// Points at the least and greatest positions, named by their x and then their y.
pub fn far_corners() -> List<Item<Text>> {
  (low, high) = (Int.min_value(), Int.max_value())
  [point("LL", low, low), point("LG", low, high), point("GL", high, low), point("GG", high, high)]
}

pub fn lines(
  items: [Item<Text>],
  tolerance: ragged.Tolerance,
  tilt: ragged.Tilt = 0,
  capacity: ragged.Capacity? = none,
) -> List<Text> {
  rows = match capacity {
    some(given) => ragged.rows(items, tolerance, tilt, given)
    none => ragged.rows(items, tolerance, tilt)
  }

  rows.map(row => row.map(entry => entry.item.value).join(" "))
}
