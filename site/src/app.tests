import test_tabs { css, role }
import ./helpers { journal_of, mushroom, name_it, open_forest, work_through_key }
import ./rules/forest { Forest }

with test_tabs

const notice = "Every species here is invented. Never use this page to judge a real mushroom."

test "the page says that every species is invented, while roaming and while naming" {
  tab = open_forest()
  expect tab.is_visible(notice)
  tab.click(mushroom(129))
  expect tab.is_visible(notice)
}

test "it says so on a phone too, without scrolling, and on each kind's page" {
  set_time_limit(120s)
  tab = open_forest()
  tab.resize(360, 700)
  for is_naming in [false, true] {
    if is_naming { tab.tap(mushroom(129)) }
    box = tab.bounding_box(css("p", text: notice))
    expect box.y >= 0.0 and box.height > 10.0 and box.y + box.height <= 700.0
  }

  tab.click("Step back")
  tab.click("Kinds 0/12")
  tab.click("Poacher’s Mizzle")
  expect tab.texts(css("dialog .eyebrow")) == ["An invented species · 0 finds"]
}

test "a newcomer gets a tip until her first find, and can ask for help" {
  tab = open_forest()
  expect tab.count(css(".tip")) == 1
  tab.click("How to play")
  expect tab.texts(css("dialog li"))[5..]
    == ["wet, with ferns", "moist, with grass", "dry, with heather"]
  expect tab.has_text(role(:dialog), "Visit a find again on another day")
  expect tab.has_text(role(:dialog), "“Search here” rakes the ground")
  expect tab.has_text(role(:dialog), "“Pick it” puts it in your basket")
  tab.press("escape")
  name_it(tab, 129)
  tab.click("Walk on")
  expect tab.count(css(".tip")) == 0
}

test "another forest starts an empty notebook, but only once she has set out" {
  tab = open_forest(journal: journal_of(4, [(94, 1), (129, 1)]))
  tab.click("Another forest")
  expect tab.has_text(role(:dialog), "To come back to this one, set out for 70.")
  for wrong in ["", "0", "10000", "oak"] {
    tab.type("Forest number", wrong)
    expect tab.is_disabled("Set out")
  }

  tab.click("Stay here")
  expect tab.is_visible("Forest 70") and tab.count(css(".pin")) == 2

  tab.click("Another forest")
  tab.type("Forest number", "1")
  tab.click("Set out")
  expect tab.is_visible("Forest 1") and tab.is_visible("Moonlit Tussle")
  expect tab.texts(role(:status)) == ["Day 1 rained yesterday"] and tab.count(css(".pin")) == 0
  expect tab.count(css(".mushroom")) == Forest(1).up_on(1).count(one => not one.is_shy)
}

test "a damaged journal gives the first forest" {
  tab = open_forest(journal: each("not a journal", `{"forest": 0}`, `{"day": -4}`))
  expect tab.is_visible("Forest 70") and tab.is_visible("Kinds 0/12")
}

test "it fits a phone and a short window, and a finger can name a mushroom" {
  set_time_limit(120s)
  (width, height) = each((360, 700), (844, 390), (568, 320))
  tab = open_forest()
  tab.resize(width, height)
  expect not tab.overflows_horizontally(css("html"))
    and not tab.overflows_horizontally(css("aside"))
  expect tab.bounding_box(css("[role=tablist]")).height > 24.0
  expect not tab.bounding_box("Next day").overlaps(tab.bounding_box("Kneel"))
  tab.click("Kneel")
  expect not tab.overflows_horizontally(css(".stage .top"))
  tab.click("Stand up")

  tab.tap(mushroom(129))
  work_through_key(tab)
  tab.tap("Write it in the notebook")
  expect tab.is_visible("Walk on") and not tab.overflows_horizontally(css("aside"))
}
