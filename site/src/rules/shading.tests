import ./hunch { all_sightings_of }
import ./squares { square_count }

test "the shading shrinks with each companion, to under a tenth of the map" {
  forest = Forest(each(1, 2, 3))
  var sightings = List<Sighting>()
  var shaded = likely_squares(forest.rarest, forest, sightings).size
  for saying in forest.sayings[..3] {
    sightings += all_sightings_of([saying.companion], forest)
    fewer = likely_squares(forest.rarest, forest, sightings).size
    expect fewer < shaded
    shaded = fewer
  }

  expect shaded < square_count / 10
}

// The map gives away that something grows in such a square, which README.md allows.
test "a square is shaded for a mushroom in its corner, even if its middle doesn't fit" {
  forest = Forest(6)
  sightings = all_sightings_of(forest.sayings.map(saying => saying.companion), forest)
  by_middle = squares_that_fit(hunch_about(forest.rarest, forest, sightings, []), forest.land)
  rarest = forest.mushrooms.filter(mushroom => mushroom.species == forest.rarest)
  cornered = rarest.map(one => square_of(one.place)).filter(square => not by_middle.has(square))
  expect cornered.size == 1
  expect likely_squares(forest.rarest, forest, sightings).has(cornered[0])
}
