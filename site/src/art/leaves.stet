// Each tree's leaf, and the ring of them that falls over its roots.
import random { Rng }
import ../rules/trees { TreeKind }
import ./outline { Point, blob, full_turn, polar, polygon }

// The right half of a leaf that points up and is 2 long, as (across, along) from stalk to tip.
fn half_leaf(kind: TreeKind) -> List<(F64, F64)> {
  match kind {
    :birch => [(0.04, -1.0), (0.05, -0.62), (0.5, -0.55), (0.66, -0.25), (0.46, 0.22), (0.18, 0.62)]
    :beech => [(0.04, -1.0), (0.06, -0.8), (0.4, -0.55), (0.55, -0.1), (0.48, 0.35), (0.24, 0.74)]
    :maple => [
      (0.04, -1.0), (0.05, -0.5), (0.7, -0.58), (0.5, -0.22), (0.98, 0.12), (0.8, 0.5), (0.28, 0.2),
      (0.34, 0.66),
    ]
    :oak => [
      (0.03, -1.1), (0.06, -0.7), (0.58, -0.55), (0.14, -0.3), (0.6, -0.2), (0.8, 0.1), (0.14, 0.1),
      (0.6, 0.36), (0.6, 0.62), (0.12, 0.5), (0.3, 0.95),
    ]
    :pine => [(0.06, -1.0), (0.44, 1.0), (0.34, 1.0), (0.0, -0.7)]
  }
}

pub fn leaf(kind: TreeKind, middle: Point, size: F64, angle: F64) -> Text {
  right = half_leaf(kind).map(((across, along)) => Point { x: across, y: -along })
  left = right.reversed().map(point => Point { x: -point.x, y: point.y })

  // The tip is given twice, so that it stays sharp when the other corners are rounded.
  tip = List.filled(if kind == :pine { 0 } else { 2 }, Point { y: -1.0 })
  points = (right + tip + left).map(point => middle + point.turned(angle) * size)
  if kind is :maple | :pine { polygon(points) } else { blob(points) }
}

// Trees are drawn for roots of this reach, and then scaled to their own.
pub const drawn_reach = 140.0

// Fallen leaves, which thin out toward the end of the roots and stop there.
pub fn litter(kind: TreeKind, edit rng: Rng) -> Text {
  var path = ""
  for _ in 0..46 {
    size = 4.5 + 2.5 * rng.float()
    middle = polar((drawn_reach - size) * rng.float().pow(0.6), full_turn * rng.float())
    path.add(leaf(kind, middle, size, full_turn * rng.float()))
  }

  path
}
