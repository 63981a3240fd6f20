// Places in the forest. x runs east and y runs south, as on the screen.

pub const forest_width = 3000
pub const forest_height = 2000

pub type Coordinate = Int where -10_000 <= it <= 10_000

pub data Place { x: Coordinate, y: Coordinate }

// The place nearest to these numbers, inside the forest.
pub fn Place.near(x: F64, y: F64) -> Place {
  Place {
    x: x.round().to_int_clamped(0, forest_width),
    y: y.round().to_int_clamped(0, forest_height),
  }
}

pub fn Place.squared_distance(self, other: Place) -> Int {
  (across, down) = (@x - other.x, @y - other.y)
  across * across + down * down
}

pub fn Place.is_within(self, distance: u16, other: Place) -> Bool {
  @squared_distance(other) <= Int(distance) * distance
}

expect Place { x: 10, y: 10 }.is_within(5, Place { x: 13, y: 6 })
expect not Place { x: 10, y: 10 }.is_within(5, Place { x: 14, y: 6 })
