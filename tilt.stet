// Where an item counts as being, once a tilted page is straightened.

part of ragged

// How far a line falls for each 1,000 units to the right. A negative tilt rises.
pub type Tilt = Int where -200 <= it <= 200

// A center is a whole number of half units, and a tilt moves it by thousandths of those. So
// positions are counted in steps this small, and nothing is rounded. A tilt of 1 then moves a
// center by one step for each half unit along the other axis.
const steps_per_half_unit = 1000
const steps_per_unit = 2 * steps_per_half_unit

fn Item.center_x(self, tilt: Tilt) -> Position {
  claim result == straight_x(self, tilt)

  steps_per_half_unit * @x.twice_center() + i128(tilt) * @y.twice_center()
}

fn Item.center_y(self, tilt: Tilt) -> Position {
  claim result == straight_y(self, tilt)

  steps_per_half_unit * @y.twice_center() - i128(tilt) * @x.twice_center()
}

fn centers_x<T>(items: [Item<T>], tilt: Tilt) -> List<Position> {
  items.map(item => item.center_x(tilt))
}

fn centers_y<T>(items: [Item<T>], tilt: Tilt) -> List<Position> {
  items.map(item => item.center_y(tilt))
}

// The center, in half units.
fn Extent.twice_center(self) -> i128 { i128(@start) + @end }

// The steps from an extent's center to either end, which are the same at any tilt.
fn Extent.reach(self) -> Distance { steps_per_half_unit * (i128(@end) - @start) }
