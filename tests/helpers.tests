import ragged { Capacity, Extent, Grid, Item, RowEntry, Tilt, Tolerance }

pub fn boxed(text: Str, left: Int, right: Int, top: Int, bottom: Int) -> Item<Text> {
  Item { value: text, x: Extent.between(left, right), y: Extent.between(top, bottom) }
}

// A box around this center, whose width and height are even.
pub fn centered(text: Str, x: Int, y: Int, width: Int, height: Int) -> Item<Text> {
  boxed(text, x - width / 2, x + width / 2, y - height / 2, y + height / 2)
}

pub fn word(text: Str, x: Int, y: Int) -> Item<Text> { centered(text, x, y, 20, 10) }

pub fn point(text: Str, x: Int, y: Int) -> Item<Text> { boxed(text, x, x, y, y) }

// Two lines of two words, at a tilt of 50.
pub fn tilted_form() -> List<Item<Text>> {
  centers = [("Name:", 100, 100), ("Ada", 900, 140), ("Born:", 98, 140), ("1815", 898, 180)]
  centers.map(((text, x, y)) => centered(text, x, y, 80, 20))
}

// Points at the least and greatest positions, named by their x and then their y.
pub fn far_corners() -> List<Item<Text>> {
  (low, high) = (Int.min_value(), Int.max_value())
  [point("LL", low, low), point("LG", low, high), point("GL", high, low), point("GG", high, high)]
}

// With no capacity, this and `grid_of` leave the argument out. If they passed a huge one in its
// place, the package's own default would go untested.
pub fn rows_of<T: Ordered + Copy>(
  items: [Item<T>],
  tolerance: Tolerance,
  tilt: Tilt,
  capacity: Capacity?,
) -> List<List<RowEntry<T>>> {
  given = capacity else return ragged.rows(items, tolerance, tilt)
  ragged.rows(items, tolerance, tilt, given)
}

pub fn grid_of<T: Ordered + Copy>(
  items: [Item<T>],
  row_tolerance: Tolerance,
  column_tolerance: Tolerance,
  tilt: Tilt,
  capacity: Capacity?,
) -> Grid<T> {
  given = capacity else return ragged.grid(items, row_tolerance, column_tolerance, tilt)
  ragged.grid(items, row_tolerance, column_tolerance, tilt, given)
}

pub fn lines(
  items: [Item<Text>],
  tolerance: Tolerance,
  tilt: Tilt = 0,
  capacity: Capacity? = none,
) -> List<Text> {
  rows_of(items, tolerance, tilt, capacity).map(row => row.map(entry => entry.item.value).join(" "))
}
