import random
import ../rules/place { Place, forest_height }

// The control points of each of a path's outlines, which are the points that were traced.
fn outlines_in(path: Str) -> List<List<Point>> {
  path.split('M').list()[1..].map(outline => outline.split('Q').list()[1..].map(curve => {
    numbers = curve.words().list().filter_map(word => word.to_float())
    Point { x: numbers[0], y: numbers[1] }
  }))
}

// SVG fills a point if the outlines wind round it at all.
fn is_painted(outlines: [List<Point>], x: F64, y: F64) -> Bool {
  var winding = 0
  for points in outlines {
    for i, from in points {
      to = points[(i + 1) % points.size]
      if (from.y <= y) == (to.y <= y) { continue }
      crossing = from.x + (to.x - from.x) * (y - from.y) / (to.y - from.y)
      if crossing > x {
        winding += if to.y > from.y { 1 } else { -1 }
      }
    }
  }

  winding != 0
}

test "the ground is painted as the mushrooms find it, but for right at a boundary" {
  var rng = random.new(each(1, 70))
  terrain = Terrain(edit rng)
  relief = Relief(terrain)
  (moist, dry, shaded) =
    (outlines_in(relief.moist), outlines_in(relief.dry), outlines_in(relief.shaded))
  for x in 20..forest_width by 110 {
    for y in 20..forest_height by 110 {
      ground = terrain.ground_at(Place { x, y })
      nearby = [(-8, 0), (8, 0), (0, -8), (0, 8)].map(((east, south)) => Place {
        x: x + east,
        y: y + south,
      })

      if nearby.any(place => terrain.ground_at(place) != ground) { continue }
      expect is_painted(shaded, F64(x), F64(y)) == (ground.slope == :shaded)
      expect is_painted(moist, F64(x), F64(y)) == (ground.dampness != :wet)
      expect is_painted(dry, F64(x), F64(y)) == (ground.dampness == :dry)
    }
  }
}
