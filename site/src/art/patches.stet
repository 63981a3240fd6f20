// Sets of the map's squares, as SVG paths.
import ../rules/squares { Square, square_size }

pub fn filled(squares: Set<Square>) -> Text {
  sides = "h{square_size}v{square_size}h{-square_size}Z"
  squares.map(((column, row)) => "{corner(column, row)}{sides}").join("")
}

// The sides that no two of the squares share.
pub fn border(squares: Set<Square>) -> Text {
  var path = ""
  for (column, row) in squares {
    if not squares.has((column, row - 1)) { path.add("{corner(column, row)}h{square_size}") }
    if not squares.has((column, row + 1)) { path.add("{corner(column, row + 1)}h{square_size}") }
    if not squares.has((column - 1, row)) { path.add("{corner(column, row)}v{square_size}") }
    if not squares.has((column + 1, row)) { path.add("{corner(column + 1, row)}v{square_size}") }
  }

  path
}

fn corner(column: Int, row: Int) -> Text { "M{column * square_size} {row * square_size}" }

expect filled(Set.of([(1, 2)])) == "M50 100h50v50h-50Z"
expect border(Set.of([(0, 0), (1, 0)])) == "M0 0h50M0 50h50M0 0v50M50 0h50M50 50h50M100 0v50"
