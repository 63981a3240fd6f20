// The small things on the forest floor, which tell the walker how damp it is.
import random { Rng }
import ../rules/place { Place, forest_height, forest_width }
import ../rules/terrain { Dampness, Terrain }
import ./outline { Point, blob, full_turn, oval, polar, polygon, round_trip }

pub type Plant = ferns | grass | heather | stones

pub table sign_of(dampness: Dampness) -> Plant {
  :wet   => :ferns
  :moist => :grass
  :dry   => :heather
}

pub data Tuft { plant: Plant, place: Place, size: F64 }

pub fn scatter(terrain: Terrain) -> List<Tuft> {
  var rng = random.new(1), tufts = List<Tuft>()
  for _ in 0..760 {
    place = Place { x: rng.below(forest_width), y: rng.below(forest_height) }
    dampness = terrain.ground_at(place).dampness
    is_stony = terrain.from_brook(place) < 42.0 or (dampness == :dry and rng.chance(0.4))
    plant: Plant = if is_stony { :stones } else { sign_of(dampness) }
    tufts.push(Tuft { plant, place, size: 0.7 + 0.5 * rng.float() })
  }

  tufts
}

// A plant's two shapes: its body, and the lighter parts that are painted over that.
pub fn shapes(plant: Plant) -> (Text, Text) {
  var rng = random.new(4)
  match plant {
    :ferns => (fan([-1.25, -0.4, 0.45, 1.3], frond), fan([-0.85, 0.0, 0.9], frond))
    :grass => (fan([-0.8, -0.25, 0.3, 0.85], blade), fan([-0.5, 0.05, 0.55], blade))
    :heather => (fan([-0.9, -0.55, -0.2, 0.2, 0.55, 0.9], blade), blossom(edit rng))
    :stones => (
      stone(Point {}, 12.0, edit rng) + stone(Point { x: 15.0, y: 4.0 }, 6.0, edit rng),
      stone(Point { x: -2.0, y: -2.5 }, 8.5, edit rng)
        + stone(Point { x: 14.0, y: 2.5 }, 4.0, edit rng),
    )
  }
}

fn fan(leans: [F64], shape: fn(F64) -> Text) -> Text { leans.map(lean => shape(lean)).join("") }

// The spine of a leaf that arches over in the direction that it leans.
fn arch(lean: F64, length: F64) -> Point {
  Point { y: -length }.turned(lean * (0.55 + length / 55.0))
}

fn frond(lean: F64) -> Text {
  var path = ""
  for i in 0..8 {
    root = arch(lean, 3.0 + 3.2 * F64(i))
    ahead = arch(lean, 7.0 + 3.2 * F64(i)) - root
    side = ahead.turned(full_turn / 4.0) * (1.25 - 0.14 * F64(i))
    path.add(polygon([
      root,
      root + side + ahead * 0.7,
      root + ahead * 0.6,
      root - side + ahead * 0.7,
    ]))
  }

  path
}

fn blade(lean: F64) -> Text {
  root = Point { x: 4.0 * lean }
  bend = root + arch(lean * 0.5, 10.0)
  "M{(root - Point { x: 1.2 }).written()}Q{bend.written()} {(root + arch(lean, 17.0)).written()}"
    + "Q{(bend + Point { x: 1.5 }).written()} {(root + Point { x: 1.2 }).written()}Z"
}

fn blossom(edit rng: Rng) -> Text {
  List
    .filled_by(16, _ => {
      lean = 2.0 * rng.float() - 1.0
      oval(Point { x: 4.0 * lean } + arch(lean, 9.0 + 9.0 * rng.float()), 1.3, 1.8)
    })
    .join("")
}

fn stone(middle: Point, radius: F64, edit rng: Rng) -> Text {
  blob(round_trip(6, along => {
    edge = polar(radius * (0.85 + 0.35 * rng.float()), full_turn * along)
    middle + Point { x: edge.x, y: edge.y * 0.65 }
  }))
}
