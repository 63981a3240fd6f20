// Where Kneel and "Search here" go.
import test_tabs { BrowserTab, css }
import ./helpers { journal_of, marked, open_forest, report, saved, walk_to }

with test_tabs

// The pointer crosses the forest on its way to the button, as a real one has to.
fn by_mouse(tab: BrowserTab, button: Str) {
  frame = tab.bounding_box(css("#woods"))
  for share in [0.9, 0.4] {
    tab.point_at(css("#woods"), frame.width * share, frame.height * 0.4)
  }

  tab.click(button)
}

test "by mouse, she searches the spot that she chose near the edge of the map" {
  set_time_limit(120s)
  tab = open_forest(journal: journal_of(3, []))
  walk_to(tab, 2275, 225)
  by_mouse(tab, "Search here")
  expect report(tab) == ["3 to name here."] and saved(tab) == [(45, 4, 3)]

  tab.resize(2560, 1440)
  walk_to(tab, 25, 1025)
  by_mouse(tab, "Search here")
  expect saved(tab) == [(45, 4, 3), (0, 20, 3)]
}

test "by mouse, a search and Kneel both go to a spot in the corner" {
  set_time_limit(120s)
  button = each("Search here", "Kneel")
  tab = open_forest(journal: journal_of(7, [(7, 3), (69, 3)]))
  walk_to(tab, 425, 1925)
  chosen = marked(tab)
  expect chosen.0.is_near(425.0, 10.0) and chosen.1.is_near(1925.0, 10.0)
  by_mouse(tab, button)
  expect marked(tab) == chosen
  expect tab.bounding_box(css(".spot")).overlaps(tab.bounding_box(css("#woods")))
  if button == "Search here" {
    expect report(tab) == ["Nothing new here. Your Hermit’s Nodkin isn’t up today."]
    expect saved(tab) == [(8, 38, 7)]
  }
}

test "by mouse, she searches the spot that she chose while the whole forest was shown" {
  set_time_limit(120s)
  tab = open_forest(journal: journal_of(3, [(94, 1), (45, 1), (7, 3), (69, 3)]))
  tab.click("Show all")
  walk_to(tab, 2225, 1725)
  by_mouse(tab, "Search here")
  expect report(tab) == ["1 to name here."] and saved(tab) == [(44, 34, 3)]
}
