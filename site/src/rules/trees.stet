// The trees, and how far their roots reach.
import random { Rng }
import ./place { Place, forest_height, forest_width }
import ./terrain { Terrain }

pub type TreeKind = birch | beech | maple | oak | pine

pub data Tree { key id: Int, kind: TreeKind, place: Place, reach: u8 }

const spacing = 215.0
const stands_of_each_kind = 4

pub fn Tree.reaches(self, place: Place) -> Bool {
  spec across = place.x - @place.x
  spec down = place.y - @place.y
  claim result == (across * across + down * down <= @reach * @reach)

  @place.is_within(@reach, place)
}

// The kinds of tree whose roots reach a place.
pub fn roots_at(trees: [Tree], place: Place) -> List<TreeKind> {
  claim every kind: TreeKind {
    result.has(kind) == (any tree in trees { tree.kind == kind and tree.reaches(place) })
  }

  TreeKind.all.filter(kind => trees.any(tree => tree.kind == kind and tree.reaches(place)))
}

// Trees are drawn upright, so each one covers some of the ground to its north.
pub fn Tree.covers(self, place: Place) -> Bool {
  across = F64(place.x - @place.x) / F64(@reach)
  up = F64(@place.y - place.y) / F64(@reach)
  is_behind_trunk = across.abs() < 0.28 and -0.3 < up < 0.5
  is_behind_trunk or (across / 0.74).hypot((up - 0.8) / 0.72) < 1.0
}

// Plants trees in loose rows, and lists them from north to south. Most take the kind of the stand
// that they're nearest to, and the rest are strays.
pub fn plant(terrain: Terrain, edit rng: Rng) -> List<Tree> {
  var stands = List<(TreeKind, Place)>()
  for kind in TreeKind.all {
    for _ in 0..stands_of_each_kind { stands.push((kind, random_place(edit rng))) }
  }

  var trees = List<Tree>()
  for place in loose_rows(edit rng) {
    if terrain.from_brook(place) < 75.0 { continue }
    nearest =
      stands.min_by(stand => stand.1.squared_distance(place)) else panic("there are no stands")
    kind = if rng.chance(0.3) { TreeKind.all[rng.below(TreeKind.all.size)] } else { nearest.0 }
    trees.push(Tree { id: trees.size, kind, place, reach: u8(rng.between(120, 160)) })
  }

  trees.sorted_by(tree => tree.place.y)
}

fn random_place(edit rng: Rng) -> Place {
  Place { x: rng.below(forest_width), y: rng.below(forest_height) }
}

fn loose_rows(edit rng: Rng) -> List<Place> {
  var places = List<Place>()
  for row in 0..9 {
    for column in 0..13 {
      x = (F64(column) + 0.7 + 0.5 * F64(row % 2) + 0.55 * (rng.float() - 0.5)) * spacing
      y = (F64(row) + 0.8 + 0.55 * (rng.float() - 0.5)) * spacing
      places.push(Place.near(x, y))
    }
  }

  places
}

test "roots end at their reach, and may overlap" {
  trees = [
    Tree { id: 0, kind: :pine, place: Place { x: 0, y: 0 }, reach: 100 },
    Tree { id: 1, kind: :birch, place: Place { x: 120, y: 80 }, reach: 60 },
  ]
  expect roots_at(trees, Place { x: 60, y: 80 }) == [:birch, :pine]
  expect roots_at(trees, Place { x: 61, y: 80 }) == [:birch]
  expect roots_at(trees, Place { x: 59, y: 81 }) == []
}
