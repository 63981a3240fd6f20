// Trunks and their branches, which come into view when the walker kneels under the crown.
import random { Rng }
import ../rules/trees { TreeKind }
import ./outline { Point, polygon }

pub table trunk(kind: TreeKind) -> Str {
  :birch => "M-9 3Q-4-4-4-30L-4-62H4L4-26Q5-4 10 3Q0 6-9 3Z"
  :pine  => "M-13 3Q-6-3-6-20L0-200 6-20Q6-3 13 3Q0 7-13 3Z"
  :oak   => "M-26 5Q-12-2-12-22Q-12-40-10-56H10Q13-40 13-20Q14-2 27 5Q16 5 10 2Q6 6 2 9Q-4 6-8 2Q-16 6-26 5Z"
  else   => "M-19 4Q-8-2-8-24L-7-58H7L8-22Q9-2 20 4Q12 4 6 2Q3 6 0 8Q-3 6-6 2Q-12 5-19 4Z"
}

pub const birch_scars = "M-4-8h5M0-17h4M-4-25h4M-1-34h5M-4-44h4M0-54h4"

pub fn branches(kind: TreeKind) -> Text {
  var rng = random.new(Int(kind))
  match kind {
    :pine => List.filled_by(12, pine_branch).join("")
    :birch => fork(Point { y: -58.0 }, 0.0, 42.0, 4.0, 0.3, edit rng)
    :oak => fork(Point { y: -50.0 }, 0.0, 38.0, 10.0, 0.52, edit rng)
    else => fork(Point { y: -54.0 }, 0.0, 40.0, 7.0, 0.42, edit rng)
  }
}

// Two limbs that part at `from`, each of which forks again until it's too short.
fn fork(from: Point, lean: F64, length: F64, half_width: F64, spread: F64, edit rng: Rng) -> Text {
  if length < 13.0 { return "" }

  var path = ""
  for side in [-1.0, 1.0] {
    angle = lean * 0.7 + side * spread * (0.6 + 0.8 * rng.float())
    to = from + Point { y: -length * (0.8 + 0.3 * rng.float()) }.turned(angle)
    path.add(limb(from, to, half_width, half_width * 0.5))
    path.add(fork(to, angle, length * 0.74, half_width * 0.5, spread, edit rng))
  }

  path
}

fn pine_branch(number: Int) -> Text {
  from = Point { y: -62.0 - 10.0 * F64(number) }
  reach = (46.0 - 3.2 * F64(number)) * (if number % 2 == 0 { 1.0 } else { -1.0 })
  limb(from, from + Point { x: reach, y: 12.0 }, 3.0, 0.3)
}

// It runs a little past its end, to leave no gap where the next ones begin.
fn limb(from: Point, to: Point, first_half_width: F64, last_half_width: F64) -> Text {
  ahead = (to - from) / (to.x - from.x).hypot(to.y - from.y)
  across = Point { x: -ahead.y, y: ahead.x }
  polygon([
    from - across * first_half_width, to - across * last_half_width, to + ahead * last_half_width,
    to + across * last_half_width, from + across * first_half_width,
  ])
}
