// Going back to a mushroom that she has named. In the first forest, days 1 to 7 are 1, 2, 3, 4, 0,
// 1 and 2 days after rain.
import test_tabs { BrowserTab, css }
import ./helpers { journal_of, mushroom, open_forest, season, set_out_for, wait_days }
import ./rules/forest { Forest }

with test_tabs

fn choose(tab: BrowserTab, id: Int) { tab.press_in(mushroom(id), "enter") }

fn last_seen(tab: BrowserTab) -> List<Text> { tab.texts(css("p", showing: "Last seen")) }

// Numbers 0, 35 and 55 are the three Starlit Fuddles.
test "a second look settles a kind's season, for good, and is still one find" {
  set_time_limit(120s)
  tab = open_forest(journal: journal_of(3, [(0, 3), (35, 3), (55, 3)]))
  tab.click("Next day")
  tab.click("Kneel")
  expect season(tab) == "1–3 or 3–5 days after rain"

  choose(tab, 0)
  expect season(tab) == "3–5 days after rain" and tab.count(css(".lead")) == 0
  expect tab.texts(css(".naming .eyebrow"))
    == ["Find 1 · day 3 · a new kind", "Where this kind grows · 3 finds"]
  expect last_seen(tab) == ["Last seen on day 4"] and tab.count(css(".pin")) == 3

  tab.reload()
  expect season(tab) == "3–5 days after rain"
  set_out_for(tab, 1)
  expect season(tab) == "How long after rain?"
  set_out_for(tab, 70)
  expect season(tab) == "3–5 days after rain" and tab.is_visible("You found it on day 3.")
  tab.click("Kinds 1/12")
  expect tab.has_text(css(".tally"), "in 3 finds.")
}

// Number 7 is a Hermit's Nodkin, whose saying is about dampness, and 69 is a Badger's Snickle.
test "a sighting tells of the rarest only through the saying about days" {
  set_time_limit(120s)
  tab = open_forest(journal: journal_of(4, [(7, 3), (69, 3)]))
  tab.click("Kneel")
  choose(tab, 7)
  expect season(tab) == "3–5 days after rain"
  tab.click("Walk on")
  expect season(tab) == "1–3 or 3–5 days after rain"

  choose(tab, 69)
  expect tab.texts(css(".news")) == ["A clue! Look for the Starlit Fuddle 3–5 days after rain."]
  tab.click("Walk on")
  expect season(tab) == "3–5 days after rain"
}

test "each new day is noted once, and the page gives the latest" {
  set_time_limit(120s)
  saved = journal_of(1, [(94, 1)])
  tab = open_forest(journal: saved)
  choose(tab, 94)
  expect tab.stored(:local, "journal") == saved and last_seen(tab) == []

  tab.click("Walk on")
  wait_days(tab, 5)
  choose(tab, 94)
  expect last_seen(tab) == ["Last seen on day 6"] and season(tab) == "0–1 or 1–3 days after rain"

  tab.click("Walk on")
  wait_days(tab, 1)
  choose(tab, 94)
  expect last_seen(tab) == ["Last seen on day 7"] and season(tab) == "1–3 days after rain"

  noted = tab.stored(:local, "journal")
  tab.click("Walk on")
  choose(tab, 94)
  expect tab.stored(:local, "journal") == noted
  expect tab.texts(css(".naming .eyebrow"))
    == ["Find 1 · day 1 · a new kind", "Where this kind grows · 1 find"]
}

test "a sighting in the rain counts, by a click, a tap or a key" {
  set_time_limit(120s)
  tab = open_forest(journal: journal_of(5, [(129, 1)]))
  match each("click", "tap", "space") {
    "click" => tab.click(mushroom(129))
    "tap" => tab.tap(mushroom(129))
    else => tab.press_in(mushroom(129), "space")
  }

  expect last_seen(tab) == ["Last seen on day 5"] and season(tab) == "0–1 days after rain"
}

test "a saved sighting is left out if the mushroom was out of season that day" {
  tab = open_forest(journal: journal_of(1, [(129, 1), (129, 2)]))
  choose(tab, 129)
  expect last_seen(tab) == [] and season(tab) == "0–1 or 1–3 days after rain"
}

test "walking past a find, kneeling near it or choosing one that has no name yet notes nothing" {
  set_time_limit(120s)
  saved = journal_of(5, [(129, 1)])
  tab = open_forest(journal: saved)
  tab.hover(mushroom(129))
  tab.press_in(mushroom(129), "right")
  tab.click("Kneel")
  choose(tab, 133)
  expect tab.count(css(".lead")) == 2 and tab.stored(:local, "journal") == saved
}

test "a sighting that another tab has just saved isn't saved again" {
  tab = open_forest(journal: journal_of(6, [(94, 1)]))
  noted = journal_of(6, [(94, 1), (94, 6)])
  tab.store(:local, "journal", noted, is_heard: false)
  choose(tab, 94)
  expect tab.stored(:local, "journal") == noted and last_seen(tab) == ["Last seen on day 6"]
}

test "a sighting goes in its own forest's notebook, though another tab has just left that forest" {
  set_time_limit(120s)
  tab = open_forest(journal: journal_of(7, [(94, 1)]))
  left = `{"forest":1,"shelf":[[70,{"day":7,"entries":[{"mushroom":94,"day":1}]}]]}`
  tab.store(:local, "journal", left, is_heard: false)
  choose(tab, 94)
  expect tab.is_visible("Forest 1") and tab.count(css(".pin")) == 0

  set_out_for(tab, 70)
  tab.click("Kinds 1/12")
  tab.click("Tinker’s Mizzle")
  expect season(tab, within: "dialog") == "1–3 days after rain"
}

test "a tab that's a day behind adds its sighting, and the latest is still the one that's shown" {
  set_time_limit(120s)
  tab = open_forest(journal: journal_of(6, [(94, 1)]))
  tab.store(:local, "journal", journal_of(7, [(94, 1), (94, 7)]), is_heard: false)
  choose(tab, 94)
  expect last_seen(tab) == ["Last seen on day 7"]
  expect (tab.stored(:local, "journal") else "").contains(`{"mushroom":94,"day":6}`)
}

test "a kind's own page learns from a sighting too, and its double's doesn't" {
  tab = open_forest(journal: journal_of(5, [(94, 1), (129, 1), (129, 5)]))
  tab.click("Kinds 2/12")
  tab.click("Poacher’s Mizzle")
  expect season(tab, within: "dialog") == "0–1 days after rain"
  tab.press("escape")
  tab.click("Tinker’s Mizzle")
  expect season(tab, within: "dialog") == "0–1 or 1–3 days after rain"
}

// What a hunter would conclude from the days after rain on which she has seen a kind.
fn season_from(seen: [Int]) -> Text {
  fitting =
    [(0, 1), (1, 3), (3, 5)].filter(((first, last)) => seen.all(days => first <= days <= last))
  "{fitting.map(((first, last)) => "{first}–{last}").join(" or ")} days after rain"
}

// Each of these kinds has a different season, and is named on one that leaves two answers.
test "on every day that she goes back, the page says what all of her visits add up to" {
  set_time_limit(120s)
  (id, named_on) = each((129, 1), (94, 1), (94, 3), (7, 3))
  forest = Forest(70)
  tab = open_forest(journal: journal_of(named_on, [(id, named_on)]))
  tab.click("Kneel")
  var seen: List<Int> = [forest.land.weather.days_since_rain(named_on)]
  for day in named_on + 1..=10 {
    wait_days(tab, 1)
    if tab.count(mushroom(id)) == 0 { continue }
    choose(tab, id)
    seen.push(forest.land.weather.days_since_rain(day))
    expect season(tab) == season_from(seen) and last_seen(tab) == ["Last seen on day {day}"]
    expect tab.texts(css("hgroup .eyebrow")) == ["Find 1 · day {named_on} · a new kind"]
    tab.press("escape")
  }

  expect season_from(seen[..1]).contains(" or ") and not season_from(seen).contains(" or ")
}
