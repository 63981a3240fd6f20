// The controls over the forest, and the close-up, have to fit the window.
import test_tabs { BrowserTab, css }
import ../helpers {
  as_finds, journal_of, mushroom, open_forest, report, search_at, walk_to, wordiest_journal,
}
import ../rules/forest { Forest }
import ./windows {
  corners, drawn_at_random, expect_stage_is_legible, expect_whole_mushroom, is_in_window, laptop,
  phone, phones_to_laptops, smallest_phone,
}

with test_tabs

fn sentences(tab: BrowserTab) -> List<Text> {
  report(tab)[0].split('.').list().filter(one => not one.is_empty()).map(one => "{one.trim()}")
}

test "in any window, she sees the forest, and can reach every control and the longest message" {
  set_time_limit(120s)
  tab = open_forest(journal: wordiest_journal())
  search_at(tab, 1675, 525)
  expect sentences(tab).size == 7
  sizes = each(corners, drawn_at_random())
  for has_message in [true, false] {
    if not has_message { tab.store(:local, "journal", journal_of(99_999, [])) }
    for (width, height) in sizes {
      tab.resize(width, height)
      expect_stage_is_legible(tab)
      expect tab.bounding_box(css("#woods")).height > 100.0
      for button in ["Next day", "Stand up", "Search here"] { tab.hover(button) }
    }
  }
}

// With every mushroom named, no place has more kinds out of season than (1725, 575). Pickings make
// the longest message of all.
test "a search's message says nothing twice, and neither it nor its button covers anything" {
  set_time_limit(120s)
  forest = Forest(70)
  (journal, x, y, length) = each(
    (journal_of(7, [(69, 3), (7, 3)]), 403, 1936, 2),
    (journal_of(4, as_finds(forest.mushrooms, forest)), 1725, 575, 5),
    (wordiest_journal(), 1675, 525, 7),
  )

  tab = open_forest(journal: journal)
  walk_to(tab, x, y)
  for (width, height) in [phone, laptop] {
    tab.resize(width, height)
    tab.tap("Search here")
    expect sentences(tab).size == length and Set.of(sentences(tab)).size == length

    (button, message) = (tab.bounding_box("Search here"), tab.bounding_box(css(".report")))
    expect button.height >= 40.0 and not button.overlaps(message)
    others = tab.bounding_boxes(css(".almanac, .top button, .reading, .zoom button, .notebook"))
    for box in [button, message] {
      expect is_in_window(box, width, height) and not others.any(other => other.overlaps(box))
    }
  }
}

// Number 3 has the lowest shape of cap. Number 0 has the tallest, and its reading has a fourth
// line.
test "in any window, she sees all of a mushroom as soon as she chooses it, and can turn it over" {
  set_time_limit(120s)
  (id, sizes) = (each(0, 3, 34), each(corners, drawn_at_random()))
  tab = open_forest(journal: journal_of(4, [(94, 1), (45, 1), (7, 4)]))
  tab.click("Kneel")
  for (width, height) in sizes {
    tab.resize(width, height)
    tab.press_in(mushroom(id), "enter")
    expect_whole_mushroom(tab, width, height)

    // A flat cap is at its lowest when it's seen edge on.
    tab.type("Tilt", "29")
    expect tab.bounding_box(css(".specimen .figure")).height > 75.0
    tab.click("Turn it over")
    expect_whole_mushroom(tab, width, height)
    tab.click("Step back")
  }
}

test "nothing covers the mushroom that she's at, or is cut off beside it, as the window changes" {
  set_time_limit(120s)
  tab = open_forest(journal: journal_of(4, [(94, 1), (45, 1), (7, 4)]))
  tab.click("Kneel")
  tab.press_in(mushroom(0), "enter")
  for (width, height) in phones_to_laptops {
    tab.resize(width, height)
    expect_whole_mushroom(tab, width, height)
    expect not tab.overflows_horizontally(css(".close-up header"))
  }
}

test "on a small phone, the controls don't hide the foot of the stem" {
  tab = open_forest()
  tab.press_in(mushroom(129), "enter")
  tab.resize(smallest_phone.0, smallest_phone.1)
  expect not tab.bounding_box(css(".specimen .stem"))
    .overlaps(tab.bounding_box(css(".close-up footer")))
}
