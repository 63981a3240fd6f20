import test_tabs { css, role }
import ./helpers { journal_of, open_forest, places_of }
import ./rules/forest { Forest }

with test_tabs

test "each mushroom is drawn on its partner's fallen leaves, and shy ones only when she kneels" {
  up = Forest(70).in_season_on(1)
  tab = open_forest()
  expect tab.count(css(".mushroom")) == up.count(mushroom => not mushroom.is_shy)

  tab.click("Kneel")
  drawn = places_of(tab, ".mushroom .soil")
  expect drawn == up.map(mushroom => mushroom.place)

  trees = Forest(70).land.trees
  for kind in Set.of(trees.map(tree => tree.kind)) {
    carpets = places_of(tab, ".litter use[href^='#litter-{kind.name}']")
    partners = trees.filter(tree => tree.kind == kind)
    expect carpets.size == partners.size
    for i, mushroom in up {
      if mushroom.species.habit.habitat.tree != kind { continue }
      expect any j in 0..carpets.size { carpets[j].is_within(partners[j].reach, drawn[i]) }
    }
  }
}

test "the days pass, the rain comes, and the mushrooms change with it" {
  forest = Forest(70)
  tab = open_forest()
  var days = tab.texts(role(:status))
  for day in 2..=6 {
    tab.click("Next day")
    days += tab.texts(role(:status))
    expect tab.count(css(".mushroom"))
      == forest.in_season_on(day).count(mushroom => not mushroom.is_shy)
    expect tab.count(css(".raining")) == (if day == 5 { 1 } else { 0 })
  }

  expect days == [
    "Day 1 rained yesterday", "Day 2 rained 2 days ago", "Day 3 rained 3 days ago",
    "Day 4 rained 4 days ago", "Day 5 raining", "Day 6 rained yesterday",
  ]
  tab.reload()
  expect tab.texts(role(:status)) == ["Day 6 rained yesterday"]
}

// The other tests of the weather run natively, and this one sees it as the browser works it out.
test "finds from late in a long walk are still in the notebook" {
  forest = Forest(70)
  finds = forest.mushrooms.map(one => (one.id, 99_999 - 499 * one.id))
  kept = finds.filter(((id, day)) => forest.is_in_season(forest.mushrooms[id], day))
  expect 40 < kept.size < finds.size - 40

  tab = open_forest(journal: journal_of(99_999, finds))
  expect tab.texts(role(:status)) == ["Day 99999 rained 3 days ago"]
  expect places_of(tab, ".pin .stalk", picture: ".chart").map(place => place.x)
    == kept.map(((id, _)) => forest.mushrooms[id].place.x)

  tab.click("Next day")
  expect tab.texts(role(:status)) == ["Day 99999 rained 3 days ago"]
}
