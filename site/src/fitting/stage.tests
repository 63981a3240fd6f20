// The controls over the forest, and the close-up, have to fit the window.
import test_tabs { css }
import ../helpers { journal_of, mushroom, open_forest, report, search_at, wordiest_journal }
import ./windows { corners, drawn_at_random, expect_stage_is_legible, expect_whole_mushroom }

with test_tabs

test "in any window, she sees the forest, and can reach every control and the longest message" {
  set_time_limit(120s)
  tab = open_forest(journal: wordiest_journal())
  search_at(tab, 1675, 525)
  expect report(tab)[0].split('.').list().size == 8
  sizes = each(corners, drawn_at_random())
  for has_message in [true, false] {
    if not has_message { tab.store(:local, "journal", journal_of(99_999, [])) }
    for (width, height) in sizes {
      tab.resize(width, height)
      expect_stage_is_legible(tab)
      expect tab.bounding_box(css("#woods")).height > 100.0
      for button in ["Next day", "Stand up", "Search here"] { tab.hover(button) }
    }
  }
}

// Number 3 has the lowest shape of cap. Number 0 has the tallest, and its reading has a fourth
// line.
test "in any window, she sees all of a mushroom as soon as she chooses it, and can turn it over" {
  set_time_limit(120s)
  (id, sizes) = (each(0, 3, 34), each(corners, drawn_at_random()))
  tab = open_forest(journal: journal_of(4, [(94, 1), (45, 1), (7, 4)]))
  tab.click("Kneel")
  for (width, height) in sizes {
    tab.resize(width, height)
    tab.press_in(mushroom(id), "enter")
    expect_whole_mushroom(tab, width, height)

    // A flat cap is at its lowest when it's seen edge on.
    tab.type("Tilt", "29")
    expect tab.bounding_box(css(".specimen .figure")).height > 75.0
    tab.click("Turn it over")
    expect_whole_mushroom(tab, width, height)
    tab.click("Step back")
  }
}
