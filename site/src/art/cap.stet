// A cap is a solid that's been turned on a lathe, so it can be drawn from any angle. The middle of
// its rim is at the origin.
import math { pi }
import ../rules/look { Marks, Shape }
import ./outline { Point, blob, full_turn, golden_angle, line, one_way, oval, polygon, round_trip }

// A tilt runs from 0, for a cap that's upright, to 100.
const upright_degrees = 19.0
const tilted_degrees = -46.0

// `pitch` is the angle from which it's seen, and is positive from above.
pub data Cap { shape: Shape, pitch: F64 }

pub fn Cap.new(shape: Shape, tilt: F64) -> Cap {
  Cap {
    shape,
    pitch: (upright_degrees + (tilted_degrees - upright_degrees) * tilt / 100.0).to_radians(),
  }
}

pub fn Cap.radius(self) -> F64 { @profile(1.0).x }

// How open the underside looks, from 0 when it's hidden to 1 if it faced the eye.
pub fn Cap.openness(self) -> F64 { max(-@pitch.sin(), 0.0) }

// The radius and the height of the surface, from the peak at 0 down to the rim at 1.
fn Cap.profile(self, down: F64) -> Point {
  (out, up) = ((down * pi / 2.0).sin(), (down * pi / 2.0).cos())
  match @shape {
    :rounded => Point { x: 76.0 * out, y: 62.0 * up }
    :flat => Point { x: 92.0 * out, y: 14.0 * up }
    :tall => Point { x: 53.0 * out.pow(0.7), y: 104.0 * up }
    :pointed => Point { x: 74.0 * down, y: 104.0 * max(1.0 - down.hypot(0.07), 0.0).pow(1.2) }
  }
}

// The direction in which the profile runs.
fn Cap.slant(self, down: F64) -> Point {
  run = @profile(min(down + 0.01, 1.0)) - @profile(max(down - 0.01, 0.0))
  run / run.x.hypot(run.y)
}

// Where a point of the profile is drawn, once it's been swung `round` from the front.
fn Cap.project(self, point: Point, round: F64) -> Point {
  Point {
    x: point.x * round.sin(),
    y: point.x * round.cos() * @pitch.sin() - point.y * @pitch.cos(),
  }
}

// This is 1 where the surface faces the eye squarely, and negative round the back.
fn Cap.facing(self, down: F64, round: F64) -> F64 {
  slant = @slant(down)
  slant.x * @pitch.sin() - slant.y * round.cos() * @pitch.cos()
}

// The surface's horizon, overlaid with a stack of its circles.
pub fn Cap.silhouette(self) -> Text {
  right = one_way(40, down => @horizon(down))
  left = right.map(point => Point { x: -point.x, y: point.y })
  circles = one_way(20, down => @project(@profile(down), pi / 2.0)).map(edge => {
    oval(Point { y: edge.y }, edge.x, edge.x * @pitch.sin().abs())
  })

  polygon(left + right.reversed()) + circles.join("")
}

// Where the circle that's this far down turns away from the eye, on the right.
fn Cap.horizon(self, down: F64) -> Point {
  slant = @slant(down)
  cosine = slant.x * @pitch.tan() / min(slant.y, -0.001)
  @project(@profile(down), cosine.clamp(-1.0, 1.0).acos())
}

pub fn Cap.marks(self, marks: Marks) -> Text {
  match marks {
    :plain => ""
    :spotted => List.filled_by(34, i => @spot(i)).join("")
    :banded => [0.3, 0.52, 0.74, 0.92].map(down => @band(down)).join("")
    :streaked => List.filled_by(24, i => @streak(i)).join("")
  }
}

fn Cap.spot(self, number: Int) -> Text {
  down = 0.08 + 0.82 * (F64(number) / 33.0).pow(0.62)
  round = golden_angle * F64(number)
  if @facing(down, round) < 0.2 { return "" }

  size = 4.6 + F64(number * 7 % 4)
  along = @project(@slant(down), round) * size
  across = @project(Point { x: size }, round + pi / 2.0)
  middle = @project(@profile(down), round)
  blob(
    round_trip(
      7,
      turn => middle + along * (turn * full_turn).cos() + across * (turn * full_turn).sin(),
    )
  )
}

fn Cap.band(self, down: F64) -> Text {
  @trace(one_way(60, along => Point { x: (along - 0.5) * full_turn, y: down }))
}

fn Cap.streak(self, number: Int) -> Text {
  start = if number % 2 == 0 { 0.16 } else { 0.45 }
  round = (F64(number) + 0.4) * full_turn / 24.0
  @trace(one_way(14, along => Point { x: round, y: start + (0.98 - start) * along }))
}

// Draws the visible part of a line on the surface, whose points are given as how far round and
// down.
fn Cap.trace(self, points: [Point]) -> Text {
  seen = points.filter(point => @facing(point.y, point.x) > 0.17)
  line(seen.map(point => @project(@profile(point.y), point.x)))
}

test "an upright cap hides its underside, and a tilted one shows most of it" (shape: Shape) {
  expect Cap(shape, 0.0).openness() == 0.0
  expect Cap(shape, 100.0).openness() > 0.7
}

test "every kind of mark shows on every upright cap" (shape: Shape, marks: Marks) {
  expect Cap(shape, 0.0).marks(marks).is_empty() == (marks == :plain)
}
