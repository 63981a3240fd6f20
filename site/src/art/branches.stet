// Lays the key out as a tree that hangs from its first question, with a column for each name.
import ../rules/key { Key }
import ../rules/species { Species }
import ./outline { Point }

pub const column_width = 32.0
pub const tree_height = 132.0

// One branch of the drawing, and the names that it leads to.
pub data Twig { path: Text, kinds: List<Species> }

pub fn twigs(key: Key) -> List<Twig> {
  root = position(key, 0)
  twigs_from(Point { x: root.x, y: root.y - 14.0 }, key, 0)
}

fn twigs_from(parent: Point, key: Key, first_column: Int) -> List<Twig> {
  here = position(key, first_column)
  bend = (parent.y + here.y) / 2.0
  path = "M{parent.written()}C{parent.x} {bend} {here.x} {parent.y} {here.written()}"
  var found: List<Twig> = [Twig { path, kinds: key.kinds() }]
  if key is :fork(fork) {
    found += twigs_from(here, fork.first.rest, first_column)
    found += twigs_from(here, fork.second.rest, first_column + fork.first.rest.kinds().size)
  }

  found
}

// A fork sits over the middle of its names, and higher the more of them it has.
fn position(key: Key, first_column: Int) -> Point {
  count = F64(key.kinds().size)
  Point {
    x: (F64(first_column) + count / 2.0) * column_width,
    y: tree_height - 32.0 * count.log2(),
  }
}
