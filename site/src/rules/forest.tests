import fnv
import ./look { Feature }
import ./weather { Season, last_day }

fn count_of(forest: Forest, kind: Species) -> Int {
  forest.mushrooms.count(mushroom => mushroom.species == kind)
}

// The claims would hold of a forest with nothing in it, so this checks that there's a hunt.
fn has_a_good_hunt(forest: Forest) -> Bool {
  kinds = forest.guide.kinds
  kinds.size == 12
    and forest.sayings.map(saying => saying.aspect) == Aspect.all
    and count_of(forest, forest.rarest) == 3
    and kinds.all(kind => kind == forest.rarest or count_of(forest, kind) > 3)
    and kinds.all(kind => kinds.all(other => {
      not other.is_double_of(kind) or other.habit.habitat.tree != kind.habit.habitat.tree
    }))
}

// slow/every_forest.sh runs this on every number.
fn poor_forests(first: ForestNumber, last: ForestNumber) -> List<Int> {
  var poor = List<Int>()
  for number in first..=last {
    if not has_a_good_hunt(Forest(number)) { poor.push(number) }
  }

  poor
}

test "a forest has twelve kinds and four sayings, and no kind is as rare as the rarest" {
  expect poor_forests(1, 20) == []

  // In this one, the rarest kind's tree has a habitat with only three sites.
  expect poor_forests(3618, 3618) == []
}

test "a number always grows the same forest" {
  expect Forest(7) == Forest(7)
  expect Forest(7).mushrooms != Forest(8).mushrooms
}

test "the day after rain brings up all but the late kinds" {
  forest = Forest(1)
  in_season = forest.in_season_on(1)
  for mushroom in forest.mushrooms {
    expect in_season.has(mushroom) == (mushroom.species.habit.season != :late)
  }
}

// A saved find is only a number and a day, so a change to how forests grow would spoil notebooks.
test "the first forest is the one that people's notebooks were written in" {
  forest = Forest(70)
  rarest = forest.mushrooms.filter(mushroom => mushroom.species == forest.rarest)
  expect forest.rarest.name == "Starlit Fuddle"
  expect rarest.map(one => (one.id, one.place.x, one.place.y))
    == [(0, 1200, 722), (35, 1896, 1676), (55, 2216, 1716)]
}

// A digest of all that a notebook depends on: which mushroom each number means, what's noted where
// it grows, the sayings, and which kinds are in season on each of the first `days`.
fn fingerprint(forest: Forest, days: Day) -> u32 {
  var facts = ""
  for one in forest.mushrooms {
    (kind, here) = (one.species, forest.land.conditions(one.place, 1))
    facts.add("{one.id} {kind.name} {one.place.x} {one.place.y} {kind.habit.season.name} ")
    facts.add(
      "{kind.habit.habitat.tree.name} {here.ground.slope.name} {here.ground.dampness.name} "
    )
    for tree in here.roots { facts.add(tree.name) }
    for feature in Feature.all { facts.add(kind.look.trait_of(feature).word()) }
  }

  for saying in forest.sayings {
    // The fingerprints were taken when a season was called a flush.
    aspect: Str = if saying.aspect == :season { "flush" } else { saying.aspect.name }
    facts.add("{aspect} {saying.companion.name}")
  }

  for day in 1..=days {
    dry_days = forest.land.weather.days_since_rain(day)
    facts.add(" {dry_days}")
    for season in Season.all {
      facts.add(if season.includes(dry_days) { "+" } else { "-" })
    }
  }

  fnv.hash_32(facts.bytes)
}

// slow/every_forest.sh runs this on every number too.
fn fingerprint_of_forests(first: ForestNumber, last: ForestNumber) -> u32 {
  var prints = ""
  for number in first..=last { prints.add("{fingerprint(Forest(number), 100)} ") }

  fnv.hash_32(prints.bytes)
}

// If either of these fails, people would lose finds or see them change. Don't just renew the
// numbers.
test "the first forest's mushrooms and weather are as they were, to the very last day" {
  expect fingerprint(Forest(70), last_day) == 3889357158
}

test "other forests are as they were too" {
  expect fingerprint_of_forests(1, 20) == 179666414
  expect fingerprint_of_forests(9990, last_number) == 725081300
}
