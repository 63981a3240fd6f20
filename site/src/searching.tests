// The button that searches, and what it says. In the first forest, days 1 to 7 are 1, 2, 3, 4, 0, 1
// and 2 days after rain.
import test_tabs { css }
import ./fitting/windows { laptop, phone }
import ./helpers {
  journal_of, mushroom, name_it, open_forest, places_of, report, saved_searches, search_at,
  set_out_for, view_of, walk_to,
}
import ./rules/place { Place }

with test_tabs

test "a search counts what's left to name, until she walks away or the day ends" {
  set_time_limit(120s)
  tab = open_forest(journal: journal_of(3, [(94, 1)]))
  expect report(tab) == [] and tab.count(css(".searching [aria-live=polite]:empty")) == 1
  search_at(tab, 1084, 818)
  expect report(tab) == ["1 to name here."]
  search_at(tab, 1125, 825)
  expect report(tab) == ["3 to name here."]

  name_it(tab, 0)
  tab.click("Walk on")
  expect report(tab) == ["2 to name here."]
  walk_to(tab, 1275, 825)
  expect report(tab) == []
  walk_to(tab, 1225, 825)
  expect report(tab) == ["2 to name here."]
  tab.click("Next day")
  expect report(tab) == []
}

test "a reload drops the message and keeps the raked ground, and searching again saves no more" {
  set_time_limit(120s)
  tab = open_forest(journal: journal_of(3, [(94, 1)]))
  tab.click("Search here")
  expect report(tab) == ["1 to name here."]
  tab.reload()
  expect report(tab) == [] and places_of(tab, ".raked") == [Place { x: 1075, y: 825 }]
  tab.click("Search here")
  expect report(tab) == ["1 to name here."] and saved_searches(tab) == [(21, 16, 3)]
}

// Number 0, a Starlit Fuddle at (1200, 722), is just outside the first search.
test "searched ground is raked and outlined, and hides nothing, for the rest of the day" {
  set_time_limit(120s)
  tab = open_forest(journal: journal_of(3, [(94, 1)]))
  search_at(tab, 1084, 818)
  expect tab.count(mushroom(0)) == 1
  tab.click("Stand up")
  expect tab.count(mushroom(0)) == 0
  expect places_of(tab, ".raked") == [Place { x: 1075, y: 825 }]
  expect (tab.bounding_box(css(".raked")).width / view_of(tab).2).is_near(250.0, 1.0)

  search_at(tab, 1125, 825)
  tab.click("Stand up")
  expect tab.count(mushroom(0)) == 1
  tab.reload()
  expect tab.count(mushroom(0)) == 1 and places_of(tab, ".raked") == [Place { x: 1100, y: 825 }]
  expect places_of(tab, ".searched-today", picture: ".chart") == [Place { x: 1100, y: 825 }]
  tab.click("Kinds 1/12")
  tab.click("Poacher’s Mizzle")
  expect tab.count(css("dialog .searched-today")) == 1
  tab.press("escape")
  tab.click("Map")

  tab.click("Next day")
  expect tab.count(mushroom(0)) == 0 and tab.count(css(".raked, .searched-today")) == 0
  tab.click("Kneel")
  expect tab.count(mushroom(0)) == 1
}

test "a saved search that's off the map is left out, and the rest of the journal opens" {
  off_the_map = [(3000, 800, 1), (800, -50, 1), (4_000_000_000_000, 800, 1)]
  tab = open_forest(journal: journal_of(1, [(94, 1)], searches: off_the_map + [(1084, 818, 1)]))
  expect places_of(tab, ".raked") == [Place { x: 1075, y: 825 }] and tab.count(css(".pin")) == 1
}

test "she's told of a find that isn't up, but not of a mushroom that she has never named" {
  set_time_limit(120s)
  tab = open_forest(journal: journal_of(7, [(7, 3), (69, 3)]))
  search_at(tab, 403, 1936)
  expect report(tab) == ["Nothing new here. Your Hermit’s Nodkin isn’t up today."]

  tab.store(:local, "journal", journal_of(1, []))
  search_at(tab, 1125, 1025)
  expect report(tab) == ["Nothing new here."]
}

// Numbers 7 and 34 are both Hermit's Nodkins.
test "a kind that isn't up is mentioned once, however many of it she has found there" {
  tab = open_forest(journal: journal_of(7, [(7, 3), (34, 3)]))
  search_at(tab, 403, 1936)
  expect report(tab) == ["Nothing new here. Your Hermit’s Nodkin isn’t up today."]
}

test "a search kneels her just where Kneel would, however she has pointed" {
  set_time_limit(120s)
  way = each("not at all", "mouse", "finger")
  var views = List<(F64, F64, F64)>()
  for button in ["Kneel", "Search here"] {
    tab = open_forest()
    if way == "mouse" { tab.point_at(css(".world"), 1000.0, 1120.0) }
    if way == "finger" {
      tab.finger_down(css(".world"), 1010.0, 1120.0)
      tab.finger_up()
    }

    tab.press_in(button, "enter")
    (x, y, _) = view_of(tab)
    square = ((x / 50.0).floor().to_int_clamped(0, 59), (y / 50.0).floor().to_int_clamped(0, 39))
    expect saved_searches(tab) == (if button == "Kneel" { [] } else { [(square.0, square.1, 1)] })
    views.push(view_of(tab))
    tab.close()
  }

  expect views[0] == views[1]
}

test "a search keeps her kneeling, as low as she was" {
  tab = open_forest()
  tab.click("Kneel")
  tab.click("Zoom in")
  scale = view_of(tab).2
  tab.click("Search here")
  expect tab.is_visible("Stand up") and view_of(tab).2 == scale and saved_searches(tab).size == 1
}

test "she can search the forest's very corners" {
  set_time_limit(120s)
  (x, y, keys, square) =
    each((0, 0, ["left", "up"], (0, 0)), (2999, 1999, ["right", "down"], (59, 39)))
  tab = open_forest()
  walk_to(tab, x, y)
  for key in keys { tab.press_in(css("#woods"), key) }
  tab.press_in("Search here", "enter")
  expect saved_searches(tab) == [(square.0, square.1, 1)] and report(tab).size == 1
}

test "only the button searches, and it saves once for each square and day" {
  set_time_limit(120s)
  tab = open_forest()
  tab.click("Kneel")
  tab.click("Zoom in")
  name_it(tab, 94)
  tab.click("Walk on")
  expect saved_searches(tab) == [] and report(tab) == []

  search_at(tab, 1084, 818)
  search_at(tab, 1051, 849)
  expect saved_searches(tab) == [(21, 16, 1)]
  tab.click("Next day")
  tab.press_in("Search here", "enter")
  expect saved_searches(tab) == [(21, 16, 1), (21, 16, 2)]
}

test "a search keeps another tab's, and goes in its own notebook though that tab has moved on" {
  set_time_limit(120s)
  tab = open_forest()
  left = `{"forest":1,"shelf":[[70,{"searches":[{"column":3,"row":4,"day":1}]}]]}`
  tab.store(:local, "journal", left, is_heard: false)
  search_at(tab, 1084, 818)
  expect tab.is_visible("Forest 1") and saved_searches(tab) == [] and report(tab) == []
  set_out_for(tab, 70)
  expect saved_searches(tab) == [(3, 4, 1), (21, 16, 1)]
}

test "a finger and the keyboard can both search" {
  set_time_limit(120s)
  (width, height) = each(phone, laptop)
  tab = open_forest(journal: journal_of(7, [(69, 3), (7, 3)]))
  tab.resize(width, height)
  tab.tap("Search here")
  tab.tap("Next day")
  tab.press_in("Stand up", "tab")
  expect tab.is_focused("Search here")
  tab.press("space")
  expect saved_searches(tab) == [(8, 38, 7), (8, 38, 8)]

  tab.store(:local, "journal", journal_of(7, [(69, 3), (7, 3)]))
  tab.press("enter")
  expect report(tab) == ["Nothing new here. Your Hermit’s Nodkin isn’t up today."]
}

const picked_here = " You picked your Tinker’s Mizzle here."
const not_up = " Your Tinker’s Mizzle isn’t up today."

// Numbers 94 and 107 are both Tinker's Mizzles.
test "she's told that she picked a find while its stalk stands, once for a kind" {
  set_time_limit(120s)
  tab = open_forest()
  cases: List<(List<(Int, Int)>, Text)> = [
    ([], not_up),
    ([(94, 1)], picked_here + not_up),
    ([(94, 1), (107, 1)], picked_here),
  ]
  for (pickings, words) in cases {
    tab.store(:local, "journal", journal_of(4, [(94, 1), (107, 1)], pickings: pickings))
    search_at(tab, 1084, 818)
    expect report(tab) == ["Nothing new here.{words}"]
    tab.click("Next day")
    search_at(tab, 1084, 818)
    expect report(tab) == ["Nothing new here.{not_up}"]
  }
}

test "the message follows a picking, and tells only of stalks in the searched ground" {
  set_time_limit(120s)
  tab = open_forest(journal: journal_of(2, [(94, 1), (107, 1)]))
  search_at(tab, 1084, 818)
  expect report(tab) == ["Nothing new here."]
  tab.press_in(mushroom(94), "enter")
  tab.click("Pick it")
  expect report(tab) == ["Nothing new here.{picked_here}"]
  search_at(tab, 925, 825)
  expect report(tab) == ["Nothing new here."]
}
