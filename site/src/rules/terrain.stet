// The lie of the land: a brook that winds from west to east between low hills.
import math { pi }
import random { Rng }
import ./place { Place, forest_height }

// A slope is sunny if it faces south.
pub type Slope = sunny | shaded
pub type Dampness = wet | moist | dry

pub data Ground { slope: Slope, dampness: Dampness }

// Water gathers in low ground, so dampness goes by height.
pub const wet_below = 26.0
pub const dry_above = 58.0

const valley_width = 260.0
const usual_height = 52.0

type Wave { across: F64, down: F64, phase: F64, size: F64 }

fn Wave.at(self, x: F64, y: F64) -> F64 { @size * (x * @across + y * @down + @phase).sin() }

fn random_wave(edit rng: Rng, length: F64, direction: F64, size: F64) -> Wave {
  rate = 2.0 * pi / (length * (0.85 + 0.3 * rng.float()))
  Wave {
    across: rate * direction.cos(),
    down: rate * direction.sin(),
    phase: 2.0 * pi * rng.float(),
    size,
  }
}

pub type Terrain { bends: List<Wave>, hills: List<Wave> }

pub fn Terrain.new(edit rng: Rng) -> Terrain {
  bends = [random_wave(edit rng, 2600.0, 0.0, 210.0), random_wave(edit rng, 760.0, 0.0, 62.0)]
  var hills = List<Wave>()
  for i in 0..5 {
    direction = (F64(i) + rng.float()) * pi / 5.0
    hills.push(random_wave(edit rng, if i % 2 == 0 { 1500.0 } else { 950.0 }, direction, 11.0))
  }

  Terrain { bends, hills }
}

pub fn Terrain.brook_y(self, x: F64) -> F64 {
  F64(forest_height) / 2.0 + @bends.sum(bend => bend.at(x, 0.0))
}

// How far north or south of the brook a place is.
pub fn Terrain.from_brook(self, place: Place) -> F64 {
  (F64(place.y) - @brook_y(F64(place.x))).abs()
}

pub fn Terrain.height(self, x: F64, y: F64) -> F64 {
  from_brook = (y - @brook_y(x)) / valley_width
  rise = 1.0 - (-from_brook * from_brook).exp()
  rise * (usual_height + @hills.sum(hill => hill.at(x, y)))
}

// How steeply the ground climbs toward the south, which turns it away from the sun.
pub fn Terrain.shade(self, x: F64, y: F64) -> F64 { @height(x, y + 10.0) - @height(x, y - 10.0) }

pub fn Terrain.ground_at(self, place: Place) -> Ground {
  (x, y) = (F64(place.x), F64(place.y))
  height = @height(x, y)
  Ground {
    slope: if @shade(x, y) > 0.0 { :shaded } else { :sunny },
    dampness: if height < wet_below { :wet } else if height > dry_above { :dry } else { :moist },
  }
}

test "the brook's north bank faces the sun, its south bank doesn't, and both are wet" (seed: u32) {
  var rng = random.new(seed)
  terrain = Terrain(edit rng)
  for (offset, slope) in [(-50.0, Slope.sunny), (50.0, Slope.shaded)] {
    y = terrain.brook_y(900.0) + offset
    ground = terrain.ground_at(Place.near(900.0, y))
    expect ground.dampness == :wet

    // Where the hills' troughs all meet, the land is level with the brook and has no bank.
    is_hollow = usual_height + terrain.hills.sum(hill => hill.at(900.0, y)) < 10.0
    expect is_hollow or ground.slope == slope
  }
}

test "in a hollow beside the brook, the slope still goes by the lie of the land" {
  var rng = random.new(334)
  terrain = Terrain(edit rng)
  y = terrain.brook_y(900.0) - 50.0
  expect terrain.height(900.0, y - 10.0) < terrain.height(900.0, y + 10.0) < 0.1
  expect terrain.ground_at(Place.near(900.0, y)) == Ground { slope: :shaded, dampness: :wet }
}
