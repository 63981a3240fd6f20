// The shapes that the ground is painted with. They're traced from the same heights and slopes that
// the mushrooms go by.
import ../rules/place { forest_width }
import ../rules/terrain { Terrain, dry_above, wet_below }
import ./contours { Field }
import ./outline { Point, one_way, polygon }

pub data Relief {
  moist: Text,
  dry: Text,
  contours: Text,
  shaded: Text,
  deep_shade: List<Text>,
  full_sun: List<Text>,
  bank: Text,
  water: Text,
  current: Text,
}

pub fn Relief.new(terrain: Terrain) -> Relief {
  height = Field((x, y) => terrain.height(x, y))
  shade = Field((x, y) => terrain.shade(x, y))
  sun = Field((x, y) => -terrain.shade(x, y))
  Relief {
    moist: height.above(wet_below),
    dry: height.above(dry_above),
    contours: [10.0, 18.0, 34.0, 42.0, 50.0, 66.0, 74.0, 82.0]
      .map(level => height.above(level))
      .join(""),
    shaded: shade.above(0.0),
    deep_shade: [1.0, 2.4].map(level => shade.above(level)),
    full_sun: [1.0, 2.4].map(level => sun.above(level)),
    bank: ribbon(terrain, 29.0, 0.0),
    water: ribbon(terrain, 21.0, 0.4),
    current: ribbon(terrain, 7.0, 2.0),
  }
}

// A band along the brook, whose edges waver.
fn ribbon(terrain: Terrain, half_width: F64, phase: F64) -> Text {
  polygon(shore(terrain, -half_width, phase) + shore(terrain, half_width, phase + 2.0).reversed())
}

fn shore(terrain: Terrain, offset: F64, phase: F64) -> List<Point> {
  one_way(250, along => {
    x = along * F64(forest_width + 120) - 60.0
    waver = 4.0 * (x / 47.0 + phase).sin() + 2.5 * (x / 19.0 + phase).sin()
    Point { x, y: terrain.brook_y(x) + offset + waver }
  })
}
