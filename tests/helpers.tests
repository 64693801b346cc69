import ragged { Extent, Item }

// A word that's 20 wide and 10 tall, around this center.
pub fn word(text: Str, x: Int, y: Int) -> Item<Text> {
  Item { value: text, x: Extent.between(x - 10, x + 10), y: Extent.between(y - 5, y + 5) }
}

pub fn boxed(text: Str, left: Int, right: Int, top: Int, bottom: Int) -> Item<Text> {
  Item { value: text, x: Extent.between(left, right), y: Extent.between(top, bottom) }
}

pub fn lines(items: [Item<Text>], tolerance: ragged.Tolerance) -> List<Text> {
  ragged.rows(items, tolerance).map(row => row.map(entry => entry.item.value).join(" "))
}
