fn count_of(forest: Forest, kind: Species) -> Int {
  forest.mushrooms.count(mushroom => mushroom.species == kind)
}

// The claims would hold of a forest with nothing in it, so this checks that there's a hunt.
fn has_a_good_hunt(forest: Forest) -> Bool {
  kinds = forest.guide.kinds
  kinds.size == 12
    and forest.sayings.map(saying => saying.aspect) == Aspect.all
    and count_of(forest, forest.rarest) == 3
    and kinds.all(kind => kind == forest.rarest or count_of(forest, kind) > 3)
    and kinds.all(kind => kinds.all(other => {
      not other.is_double_of(kind) or other.habit.habitat.tree != kind.habit.habitat.tree
    }))
}

// slow/every_forest.sh runs this on every number.
fn poor_forests(first: ForestNumber, last: ForestNumber) -> List<Int> {
  var poor = List<Int>()
  for number in first..=last {
    if not has_a_good_hunt(Forest(number)) { poor.push(number) }
  }

  poor
}

test "a forest has twelve kinds and four sayings, and no kind is as rare as the rarest" {
  expect poor_forests(1, 20) == []

  // In this one, the rarest kind's tree has a habitat with only three sites.
  expect poor_forests(3618, 3618) == []
}

test "a number always grows the same forest" {
  expect Forest(7) == Forest(7)
  expect Forest(7).mushrooms != Forest(8).mushrooms
}

test "the day after rain brings up all but the late kinds" {
  forest = Forest(1)
  up = forest.up_on(1)
  for mushroom in forest.mushrooms {
    expect up.has(mushroom) == (mushroom.species.habit.flush != :late)
  }
}

// A saved find is only a number and a day, so a change to how forests grow would spoil notebooks.
test "the first forest is the one that people's notebooks were written in" {
  forest = Forest(70)
  rarest = forest.mushrooms.filter(mushroom => mushroom.species == forest.rarest)
  expect forest.rarest.name == "Starlit Fuddle"
  expect rarest.map(one => (one.id, one.place.x, one.place.y))
    == [(0, 1200, 722), (35, 1896, 1676), (55, 2216, 1716)]
}
