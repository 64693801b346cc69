// Generated pages. Their numbers are small, so that centers, gaps and whole items often tie.

import ragged { Extent, Item }

pub type Edge = Int where -12 <= it <= 12
pub type Slack = Int where 0 <= it <= 8
pub data Mark { value: Bool, left: Edge, right: Edge, top: Edge, bottom: Edge }

pub fn page_of(marks: [Mark]) -> List<Item<Int>> {
  marks.map(mark => Item {
    value: Int(mark.value),
    x: Extent.between(mark.left, mark.right),
    y: Extent.between(mark.top, mark.bottom),
  })
}
