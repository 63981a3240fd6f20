import test_tabs { css }
import ./helpers { day_to_find, journal_of, mushroom, name_it, open_forest, work_through_key }
import ./rules/forest { Forest }

with test_tabs

test "a find's page gives its number, its habits and any clue, and it's tagged in the forest" {
  set_time_limit(120s)
  tab = open_forest(journal: journal_of(1, [(129, 1)]))
  name_it(tab, 133)
  expect tab.texts(css("hgroup .eyebrow")) == ["Find 2 · day 1 · a new kind"]
  expect tab.texts(css(".habits b"))
    == ["Under beech or pine", "On shaded slopes", "In moist ground", "0–1 or 1–3 days after rain"]
  expect tab.count(css(".news")) == 0 and tab.count(css(".pin")) == 1
  tab.click("Walk on")
  expect tab.name_of(mushroom(133)) == "Gossip’s Tumblet, find 2"
  expect tab.texts(css(".tag text")) == ["Gossip’s", "Poacher’s"]

  name_it(tab, 94)
  expect tab.texts(css(".news")) == ["A clue! Look for the Starlit Fuddle under pine."]
  tab.click("Walk on")
  name_it(tab, 107)
  expect tab.texts(css("hgroup .eyebrow")) == ["Find 4 · day 1"]
  expect tab.count(css(".pin")) == 2
}

// Number 0 is one of the three Starlit Fuddles.
test "the rarest shows only on its days and to someone kneeling, and gives nothing away until it's named" {
  set_time_limit(120s)
  tab = open_forest(journal: journal_of(2, []))
  tab.click("Kneel")
  expect tab.count(mushroom(0)) == 0
  tab.click("Next day")
  tab.click("Stand up")
  expect tab.count(mushroom(0)) == 0
  tab.click("Kneel")

  tab.press_in(mushroom(0), "enter")
  expect tab.count(css(".enchanted")) == 0
  tab.click("Step back")
  name_it(tab, 0)
  expect tab.count(css(".enchanted")) == 1
  expect tab.texts(css(".news"))
    == ["You’ve found the rarest mushroom in the forest, under the right tree."]
  tab.click("Walk on")
  expect tab.is_visible("You found it on day 3.")
}

test "two tabs add to the same notebook" {
  set_time_limit(120s)
  tab = open_forest()
  other = open_forest()
  tab.click(mushroom(94))
  name_it(other, 129)
  work_through_key(tab)
  tab.click("Write it in the notebook")
  tab.click("Walk on")
  other.click("Walk on")
  expect tab.count(css(".pin")) == 2 and other.count(css(".pin")) == 2
}

test "the twelfth kind completes the notebook" {
  set_time_limit(120s)
  forest = Forest(70)
  var finds = List<(Int, Int)>()
  for kind in forest.guide.kinds {
    if kind.name == "Poacher’s Mizzle" { continue }
    first = forest.mushrooms.first_where(one => one.species == kind) else panic("a kind is missing")
    finds.push((first.id, day_to_find(first, forest)))
  }

  tab = open_forest(journal: journal_of(6, finds))
  expect tab.is_visible("Kinds 11/12")
  name_it(tab, 129)
  expect tab.texts(css(".news")) == ["Every kind in this forest is now in your notebook."]
}
