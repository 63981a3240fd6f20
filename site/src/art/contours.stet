// Traces the outlines of the ground that lies above a level, by marching squares.
import ../rules/place { forest_height, forest_width }
import ./outline { Point, blob }

const step = 25

// The grid runs a little past the forest, so that outlines close out of sight.
const overhang = 2
const columns = forest_width / step + 2 * overhang + 1
const rows = forest_height / step + 2 * overhang + 1

// Some quantity, such as height, measured all over the forest.
pub type Field { values: List<F64> }

// The side of a grid square, as the indexes of its ends. The first is above the level.
type Crossing = (Int, Int)

fn position(index: Int) -> Point {
  Point { x: F64((index % columns - overhang) * step), y: F64((index / columns - overhang) * step) }
}

pub fn Field.new(measure: fn(F64, F64) -> F64) -> Field {
  Field {
    values: List.filled_by(columns * rows, index => {
      is_inside = 0 < index % columns < columns - 1 and 0 < index / columns < rows - 1
      if is_inside { measure(position(index).x, position(index).y) } else { -1000.0 }
    }),
  }
}

// An SVG path that fills the ground above the level.
pub fn Field.above(self, level: F64) -> Text {
  @outlines(level).map(points => blob(points)).join("")
}

fn Field.outlines(self, level: F64) -> List<List<Point>> {
  var links = @links(level), outlines = List<List<Point>>()
  for start in links.keys() {
    var points = List<Point>(), here = start
    while links.swap_remove(here) is some(next) {
      points.push(@point_on(here, level))
      here = next
    }

    if not points.is_empty() { outlines.push(points) }
  }

  outlines
}

// Within each square, an outline runs from a side that drops below the level, going clockwise, to
// the next side that climbs back.
fn Field.links(self, level: F64) -> Map<Crossing, Crossing> {
  var links = Map<Crossing, Crossing>()
  for index in 0..columns * (rows - 1) - 1 {
    corners = [index, index + 1, index + columns + 1, index + columns]
    for side in 0..4 {
      (from, to) = (corners[side], corners[(side + 1) % 4])
      if @values[from] <= level or @values[to] > level { continue }
      var back = side + 2
      while @values[corners[back % 4]] <= level { back += 1 }
      links[(from, to)] = (corners[back % 4], corners[(back - 1) % 4])
    }
  }

  links
}

fn Field.point_on(self, crossing: Crossing, level: F64) -> Point {
  (high, low) = crossing
  share = (@values[high] - level) / (@values[high] - @values[low])
  position(high) + (position(low) - position(high)) * share
}

test "two round hills each get an outline, at the right distance from the top" {
  tops = [Point { x: 500.0, y: 700.0 }, Point { x: 2100.0, y: 1300.0 }]
  field = Field((x, y) => -min((x - 500.0).hypot(y - 700.0), (x - 2100.0).hypot(y - 1300.0)))
  outlines = field.outlines(-210.0)
  expect outlines.size == 2
  for i, points in outlines {
    expect points.size > 50
    for point in points {
      expect (point.x - tops[i].x).hypot(point.y - tops[i].y).is_near(210.0, 1.0)
    }
  }
}

expect Field((_, _) => 1.0).above(2.0) == ""
