import ./finds { Entry, read_sightings }

// Every mushroom of these kinds, seen again on each day of two weeks' walking.
pub fn all_sightings_of(kinds: [Species], forest: Forest) -> List<Sighting> {
  var sightings = List<Sighting>()
  for day in 1..=14 {
    wanted = forest.in_season_on(day).filter(mushroom => kinds.has(mushroom.species))
    sightings += read_sightings(forest, wanted.map(mushroom => Entry {
      mushroom: mushroom.id,
      day,
    }))
  }

  sightings
}

test "an empty notebook rules nothing out" {
  forest = Forest(1)
  hunch = hunch_about(forest.rarest, forest, [], [])
  expect hunch.possible == all_needs and not hunch.says_where()
}

test "each companion settles its own aspect of the rarest, and no other" {
  forest = Forest(1)
  for saying in forest.sayings {
    hunch = hunch_about(forest.rarest, forest, all_sightings_of([saying.companion], forest), [])
    expect hunch.about(saying.aspect) == [forest.rarest.habit.need(saying.aspect)]
    expect Aspect.all.filter(aspect => not hunch.is_open(aspect)) == [saying.aspect]
  }
}

test "the sayings tell nothing about a common kind" {
  forest = Forest(1)
  sightings = all_sightings_of(forest.sayings.map(saying => saying.companion), forest)
  expect hunch_about(forest.guide.kinds[1], forest, sightings, []).possible == all_needs
}
