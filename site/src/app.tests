import test_tabs { css, role }
import ./helpers { click_at, journal_of, mushroom, name_it, open_forest }
import ./rules/forest { Forest }

with test_tabs

const notice = "Every species here is invented. Never use this page to judge a real mushroom."

test "a first find goes just as README.md tells it" {
  tab = open_forest()
  woods = tab.bounding_box(css("#woods"))
  click_at(tab, css("#woods"), woods.width / 2.0, woods.height / 2.0)
  for step in ["Rounded", "Plain", "Turn it over", "Ripples", "Write it in the notebook"] {
    tab.click(step)
  }

  expect tab.texts(css("hgroup > *")) == ["Find 1 · day 1 · a new kind", "Poacher’s Mizzle"]
  expect tab.is_visible("Under maple")
  tab.click("Walk on")
  expect tab.count(css(".pin")) == 1
}

test "the page says that every species is invented, while roaming, while naming and on its page" {
  tab = open_forest()
  expect tab.is_visible(notice)
  tab.click(mushroom(129))
  expect tab.is_visible(notice)
  for step in ["Step back", "Kinds 0/12", "Poacher’s Mizzle"] { tab.click(step) }
  expect tab.texts(css("dialog .eyebrow")) == ["An invented species · 0 finds"]
}

test "a newcomer gets a tip until her first find, and can ask for help" {
  tab = open_forest()
  expect tab.count(css(".tip")) == 1
  tab.click("How to play")
  expect tab.texts(css("dialog li"))[5..]
    == ["wet, with ferns", "moist, with grass", "dry, with heather"]
  expect tab.has_text(role(:dialog), "Visit a find again on another day")
  expect tab.has_text(role(:dialog), "“Search here” rakes the ground")
  expect tab.has_text(role(:dialog), "“Pick it” puts it in your basket")
  tab.press("escape")
  name_it(tab, 129)
  tab.click("Walk on")
  expect tab.count(css(".tip")) == 0
}

test "another forest starts an empty notebook, but only once she has set out" {
  tab = open_forest(journal: journal_of(4, [(94, 1), (129, 1)]))
  tab.click("Another forest")
  expect tab.has_text(role(:dialog), "To come back to this one, set out for 70.")
  for wrong in ["", "0", "10000", "oak"] {
    tab.type("Forest number", wrong)
    expect tab.is_disabled("Set out")
  }

  tab.click("Stay here")
  expect tab.is_visible("Forest 70") and tab.count(css(".pin")) == 2

  tab.click("Another forest")
  tab.type("Forest number", "1")
  tab.click("Set out")
  expect tab.is_visible("Forest 1") and tab.is_visible("Moonlit Tussle")
  expect tab.texts(role(:status)) == ["Day 1 rained yesterday"] and tab.count(css(".pin")) == 0
  expect tab.count(css(".mushroom")) == Forest(1).in_season_on(1).count(one => not one.is_shy)
}

test "a damaged journal gives the first forest" {
  tab = open_forest(journal: each("not a journal", `{"forest": 0}`, `{"day": -4}`))
  expect tab.is_visible("Forest 70") and tab.is_visible("Kinds 0/12")
}
