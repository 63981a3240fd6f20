// Points, and the SVG paths that join them.
import math { pi }

pub const full_turn: F64 = 2.0 * pi

// Turning by this each time spreads points evenly, as a sunflower does its seeds.
pub const golden_angle = 2.39996

pub data Point { x: F64 = 0.0, y: F64 = 0.0 }
pub Point is vector

pub fn polar(radius: F64, angle: F64) -> Point {
  Point { x: radius * angle.cos(), y: radius * angle.sin() }
}

pub fn Point.turned(self, angle: F64) -> Point {
  Point { x: @x * angle.cos() - @y * angle.sin(), y: @x * angle.sin() + @y * angle.cos() }
}

pub fn Point.written(self) -> Text { "{@x.round_to(1)} {@y.round_to(1)}" }

// `count` points, from a function of how far along they are, which starts at 0 and stops short
// of 1.
pub fn round_trip(count: Size, at: fn(F64) -> Point) -> List<Point> {
  List.filled_by(count, i => at(F64(i) / F64(count)))
}

// The same, but the last point is at 1.
pub fn one_way(steps: u8, at: fn(F64) -> Point) -> List<Point> {
  List.filled_by(Int(steps) + 1, i => at(F64(i) / F64(steps)))
}

pub fn line(points: [Point]) -> Text {
  if points.is_empty() { "" } else { "M{points.map(point => point.written()).join("L")}" }
}

pub fn polygon(points: [Point]) -> Text {
  if points.is_empty() { "" } else { "{line(points)}Z" }
}

// A closed shape whose corners are all rounded off.
pub fn blob(points: [Point]) -> Text {
  last = points.last() else return ""
  var path = "M{((last + points[0]) / 2.0).written()}"
  for i, point in points {
    middle = (point + points[(i + 1) % points.size]) / 2.0
    path.add("Q{point.written()} {middle.written()}")
  }

  path + "Z"
}

pub fn oval(middle: Point, across: F64, down: F64) -> Text {
  arc = "a{across.round_to(1)} {down.round_to(1)} 0 1 0"
  width = 2.0 * across.round_to(1)
  "M{(middle - Point { x: across }).written()}{arc} {width} 0{arc} {-width} 0Z"
}

pub fn circle(middle: Point, radius: F64) -> Text { oval(middle, radius, radius) }

const corner = [Point {}, Point { x: 4.0 }, Point { y: 2.04 }]

expect polygon(corner) == "M0 0L4 0L0 2Z"
expect blob(corner) == "M0 1Q0 0 2 0Q4 0 2 1Q0 2 0 1Z"
