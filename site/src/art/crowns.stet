// The shapes of the trees. Each stands at the origin, and is lit from the left.
import random { Rng }
import ../rules/trees { TreeKind }
import ./leaves { drawn_reach, leaf, litter }
import ./outline { Point, full_turn, polar, polygon, round_trip }

// A crown is painted in three tones, from the darkest up.
pub data Crown { dark: Text, middle: Text, light: Text, glints: Text = "" }

pub data TreeArt { crown: Crown, litter: List<Text> }

pub const variations = 3

pub fn tree_art(kind: TreeKind, variation: Int) -> TreeArt {
  var rng = random.stream(Int(kind), variation)
  TreeArt {
    crown: if kind == :pine { conifer(edit rng) } else { broadleaf(kind, edit rng) },
    litter: [litter(kind, edit rng), litter(kind, edit rng), litter(kind, edit rng)],
  }
}

// Half the width and half the height of a crown.
table spread(kind: TreeKind) -> (F64, F64) {
  :birch => (58.0, 80.0)
  :oak   => (90.0, 64.0)
  :maple => (74.0, 72.0)
  else   => (80.0, 76.0)
}

// A ring of leafy clumps round a few in the middle.
fn broadleaf(kind: TreeKind, edit rng: Rng) -> Crown {
  (across, down) = spread(kind)
  var crown = Crown { dark: "", middle: "", light: "" }
  for i in 0..12 {
    radius = (across + down) * (0.17 + 0.06 * rng.float())
    way = if i < 9 {
      polar(0.68, full_turn * (F64(i) + 0.5 * rng.float()) / 9.0)
    } else {
      polar(0.26, 2.1 * F64(i))
    }

    middle = Point { x: way.x * across, y: way.y * down - 118.0 }
    crown.dark.add(clump(middle, radius, edit rng))
    if way.x + way.y < 0.75 {
      crown.middle.add(clump(middle + Point { x: -3.0, y: -6.0 }, radius * 0.82, edit rng))
    }

    if way.x + way.y < 0.2 {
      crown.light.add(clump(middle + Point { x: -7.0, y: -12.0 }, radius * 0.5, edit rng))
    }

    for _ in 0..4 {
      place = middle + polar(radius * 0.85 * rng.float().sqrt(), full_turn * rng.float())
      crown.glints.add(leaf(kind, place, 4.5, 2.2 + 1.8 * rng.float()))
    }
  }

  crown
}

// A round mass of leaves, with a scalloped edge.
fn clump(middle: Point, radius: F64, edit rng: Rng) -> Text {
  start = rng.float()
  points = round_trip(
    11,
    along => middle + polar(radius * (0.86 + 0.2 * rng.float()), full_turn * (start + along)),
  )
  arc = "A{(radius * 0.3).round_to(1)} {(radius * 0.3).round_to(1)} 0 0 1 "
  "M{points[points.size - 1].written()}{points.map(point => arc + point.written()).join("")}Z"
}

fn conifer(edit rng: Rng) -> Crown {
  var crown = Crown { dark: "", middle: "", light: "" }
  for tier in 0..5 {
    top = Point { x: 4.0 * rng.float() - 2.0, y: -112.0 - 25.0 * F64(tier) }
    width = 70.0 - 11.5 * F64(tier) + 6.0 * rng.float()
    height = 76.0 - 6.0 * F64(tier)
    crown.dark.add(bough(top, -width, width, height, edit rng))
    crown.middle.add(
      bough(top + Point { y: height * 0.6 }, -width * 0.93, width * 0.6, height * 0.32, edit rng)
    )
    crown.light.add(
      bough(
        top + Point { x: -width * 0.4, y: height * 0.62 },
        -width * 0.45,
        width * 0.3,
        height * 0.2,
        edit rng,
      )
    )
  }

  crown
}

// A triangle with a ragged hem.
fn bough(top: Point, left: F64, right: F64, height: F64, edit rng: Rng) -> Text {
  var points: List<Point> = [top]
  for i in 0..=10 {
    along = F64(i) / 10.0
    droop = 22.0 * along * (1.0 - along) - F64(i % 2) * (5.0 + 4.0 * rng.float())
    points.push(top + Point { x: right + (left - right) * along, y: height + droop })
  }

  polygon(points)
}

// Roots that fork as they spread, and end at the edge of the fallen leaves.
pub fn root_system() -> Text {
  var rng = random.new(2), path = ""
  for i in 0..9 {
    angle = full_turn * (F64(i) + 0.5 * rng.float()) / 9.0
    fork = polar(drawn_reach * (0.4 + 0.2 * rng.float()), angle)
    path.add("M0 0Q{polar(36.0, angle + 0.6 * rng.float() - 0.3).written()} {fork.written()}")
    for side in [-0.2, 0.17] {
      bend = polar(drawn_reach * 0.78, angle + side * 1.6 * rng.float())
      path.add("M{fork.written()}Q{bend.written()} {polar(drawn_reach, angle + side).written()}")
    }
  }

  path
}
