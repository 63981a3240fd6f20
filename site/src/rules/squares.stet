// The squares in which the map is shaded, searched and crossed off.
import ./place { Place, forest_height, forest_width }

pub const square_size = 50
pub const columns = forest_width / square_size
pub const rows = forest_height / square_size
pub const square_count = columns * rows

// A column and a row.
pub type Square = (Int, Int)

pub fn is_on_map(square: Square) -> Bool { 0 <= square.0 < columns and 0 <= square.1 < rows }

pub fn square_of(place: Place) -> Square {
  claim if place.x >= 0 and place.y >= 0 {
    0 <= place.x - result.0 * square_size < square_size
      and 0 <= place.y - result.1 * square_size < square_size
  }

  (place.x / square_size, place.y / square_size)
}

// She can stand right on the forest's east or south edge, which counts as the last square.
pub fn square_underfoot(place: Place) -> Square {
  claim if 0 <= place.x <= forest_width and 0 <= place.y <= forest_height {
    is_on_map(result)
      and 0 <= place.x - result.0 * square_size <= square_size
      and 0 <= place.y - result.1 * square_size <= square_size
  }

  claim if is_on_map(square_of(place)) { result == square_of(place) }

  (column, row) = square_of(place)
  (min(column, columns - 1), min(row, rows - 1))
}
