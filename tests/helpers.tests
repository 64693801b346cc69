import ragged { Extent, Item }

pub fn boxed(text: Str, left: Int, right: Int, top: Int, bottom: Int) -> Item<Text> {
  Item { value: text, x: Extent.between(left, right), y: Extent.between(top, bottom) }
}

// A box around this center, whose width and height are even.
pub fn centered(text: Str, x: Int, y: Int, width: Int, height: Int) -> Item<Text> {
  boxed(text, x - width / 2, x + width / 2, y - height / 2, y + height / 2)
}

pub fn word(text: Str, x: Int, y: Int) -> Item<Text> { centered(text, x, y, 20, 10) }

pub fn point(text: Str, x: Int, y: Int) -> Item<Text> { boxed(text, x, x, y, y) }

// Two lines of two words, at a tilt of 50.
pub fn tilted_form() -> List<Item<Text>> {
  centers = [("Name:", 100, 100), ("Ada", 900, 140), ("Born:", 98, 140), ("1815", 898, 180)]
  centers.map(((text, x, y)) => centered(text, x, y, 80, 20))
}

// Points at the least and greatest positions, named by their x and then their y.
pub fn far_corners() -> List<Item<Text>> {
  (low, high) = (Int.min_value(), Int.max_value())
  [point("LL", low, low), point("LG", low, high), point("GL", high, low), point("GG", high, high)]
}

pub fn lines(
  items: [Item<Text>],
  tolerance: ragged.Tolerance,
  tilt: ragged.Tilt = 0,
  capacity: ragged.Capacity? = none,
) -> List<Text> {
  rows = match capacity {
    some(given) => ragged.rows(items, tolerance, tilt, given)
    none => ragged.rows(items, tolerance, tilt)
  }

  rows.map(row => row.map(entry => entry.item.value).join(" "))
}
