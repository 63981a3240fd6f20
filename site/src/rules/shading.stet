// The squares of the map in which a kind might grow.
import ./finds { Sighting }
import ./forest { Forest, Mushroom }
import ./hunch { Hunch, a_sighting_never_widens_a_hunch, hunch_about }
import ./land { Land }
import ./place { Place, forest_height, forest_width }
import ./species { Species }
import ./squares { Square, columns, rows, square_of, square_size }
import ./weather { Day }

// A place's conditions come with a day's weather, but Hunch.fits_place ignores that.
const any_day: Day = 1

// It goes by the sightings alone, since a search only tells of seasons.
pub fn likely_squares(kind: Species, forest: Forest, sightings: [Sighting]) -> Set<Square> {
  // The map never steers the walker away from a mushroom of the kind that she's after.
  claim every mushroom in forest.mushrooms {
    if mushroom.species == kind { result.has(square_of(mushroom.place)) }
  }

  // It shades just the squares that fit the notebook, at their middle or at a mushroom of any kind.
  // So it never sends her where nothing fits, and takes no account of which mushroom is which.
  spec known = hunch_about(kind, forest, sightings, [])
  claim every square: Square {
    result.has(square)
      == (fits_at_middle(square, known, forest.land)
        or fits_at_one_of(forest.mushrooms, square, known, forest.land))
  }

  hunch = hunch_about(kind, forest, sightings, [])
  var squares = squares_that_fit(hunch, forest.land)

  // Only a corner of a square may fit, so the places where anything at all grows are tried too.
  for i, mushroom in forest.mushrooms {
    invariant every done in forest.mushrooms[..i] {
      if done.species == kind { squares.has(square_of(done.place)) }
    }

    invariant every square: Square {
      squares.has(square)
        == (fits_at_middle(square, hunch, forest.land)
          or fits_at_one_of(forest.mushrooms[..i], square, hunch, forest.land))
    }

    conditions = forest.land.conditions(mushroom.place, any_day)
    if hunch.fits_place(conditions) { squares.add(square_of(mushroom.place)) }
  }

  squares
}

spec fn fits_at_middle(square: Square, hunch: Hunch, land: Land) -> Bool {
  (x, y) = (square.0 * square_size + square_size / 2, square.1 * square_size + square_size / 2)
  0 < x < forest_width
    and 0 < y < forest_height
    and hunch.fits_place(land.conditions(Place { x, y }, any_day))
}

spec fn fits_at_one_of(mushrooms: [Mushroom], square: Square, hunch: Hunch, land: Land) -> Bool {
  any mushroom in mushrooms {
    square_of(mushroom.place) == square
      and hunch.fits_place(land.conditions(mushroom.place, any_day))
  }
}

fn squares_that_fit(hunch: Hunch, land: Land) -> Set<Square> {
  claim every square: Square { result.has(square) == fits_at_middle(square, hunch, land) }

  var squares = Set<Square>()
  for row in 0..rows {
    for column in 0..columns {
      invariant every square: Square {
        squares.has(square)
          == ((square.1 < row or (square.1 == row and square.0 < column))
            and fits_at_middle(square, hunch, land))
      }

      middle = Place {
        x: column * square_size + square_size / 2,
        y: row * square_size + square_size / 2,
      }

      if hunch.fits_place(land.conditions(middle, any_day)) { squares.add((column, row)) }
    }
  }

  squares
}

pub proof fn a_sighting_never_adds_to_the_shading(
  kind: Species,
  forest: Forest,
  before: List<Sighting>,
  after: List<Sighting>,
) {
  require every sighting in before { after.has(sighting) }
  claim every square: Square {
    if likely_squares(kind, forest, after).has(square) {
      likely_squares(kind, forest, before).has(square)
    }
  }

  a_sighting_never_widens_a_hunch(kind, forest, before, after, [])
}
