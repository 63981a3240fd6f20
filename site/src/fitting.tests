// Windows of every size, down to those of a laptop that's zoomed to 400%.
import random
import test_tabs { BoundingBox, BrowserTab, css }
import ./helpers {
  journal_of, mushroom, open_forest, report, search_at, stalk, wordiest_journal, work_through_key,
}

with test_tabs

fn holds(outer: BoundingBox, inner: BoundingBox) -> Bool {
  inner.x > outer.x - 1.0
    and inner.y > outer.y - 1.0
    and inner.x + inner.width < outer.x + outer.width + 1.0
    and inner.y + inner.height < outer.y + outer.height + 1.0
}

// She may have to scroll down to them, but none is cut off or covers another.
fn expect_stage_is_legible(tab: BrowserTab) {
  stage = tab.bounding_box(css(".stage"))
  parts = tab.bounding_boxes(css(".stage .plaque, .stage .tip, .specimen .figure"))
  for part in parts {
    expect holds(stage, part) and parts.count(other => other.overlaps(part)) == 1
  }

  expect not tab.overflows_horizontally(css("html, aside, .stage .plaque"))
}

fn expect_whole_mushroom(tab: BrowserTab, width: Int, height: Int) {
  figure = tab.bounding_box(css(".specimen .figure"))
  expect holds(BoundingBox { x: 0.0, y: 0.0, width: F64(width), height: F64(height) }, figure)
  expect figure.height > 75.0
  expect_stage_is_legible(tab)
}

test "zoomed far in, a newcomer can search, and see, name and pick a mushroom, all by mouse" {
  set_time_limit(120s)
  (width, height) = each((427, 267), (480, 270), (512, 270), (320, 200))
  tab = open_forest()
  tab.resize(width, height)
  expect_stage_is_legible(tab)
  for button in ["Kneel", "Stand up", "Search here"] { tab.click(button) }
  expect report(tab) == ["2 to name here."]
  expect tab.texts(css(".reading li")) == ["Maple roots", "Sunny slope", "Moist ground"]
  expect_stage_is_legible(tab)

  // Number 94 is a little way east.
  tab.click("Stand up")
  tab.point_at(css("#woods"), 250.0, 100.0)
  tab.pointer_down()
  tab.point_at(css("#woods"), 60.0, 100.0)
  tab.pointer_up()
  tab.click(mushroom(94))
  expect_whole_mushroom(tab, width, height)
  tab.click("Turn it over")
  expect_whole_mushroom(tab, width, height)

  work_through_key(tab)
  for button in ["Write it in the notebook", "Pick it", "Next day"] { tab.click(button) }
  expect tab.count(stalk(94)) == 1 and tab.is_visible("Day 2")
  expect_stage_is_legible(tab)
}

// The corners of each layout, or as many drawn at random, most of which are small.
fn windows(are_drawn: Bool) -> List<(Int, Int)> {
  corners: List<(Int, Int)> = [
    (320, 200), (320, 447), (320, 448), (559, 448), (560, 447), (560, 280), (640, 240), (801, 240),
    (801, 481), (1920, 200),
  ]
  if not are_drawn { return corners }

  var rng = random.new(5)
  corners.map(_ => (320 + rng.below(1 + rng.below(900)), 200 + rng.below(1 + rng.below(600))))
}

test "in any window, she sees the forest, and can reach every control and the longest message" {
  set_time_limit(120s)
  tab = open_forest(journal: wordiest_journal())
  search_at(tab, 1675, 525)
  expect report(tab)[0].split('.').list().size == 8
  sizes = windows(each(false, true))
  for has_message in [true, false] {
    if not has_message { tab.store(:local, "journal", journal_of(99_999, [])) }
    for (width, height) in sizes {
      tab.resize(width, height)
      expect_stage_is_legible(tab)
      expect tab.bounding_box(css("#woods")).height > 100.0
      for button in ["Next day", "Stand up", "Search here"] { tab.hover(button) }
    }
  }
}

// Number 3 has the lowest shape of cap. Number 0 has the tallest, and its reading has a fourth
// line.
test "in any window, she sees all of a mushroom as soon as she chooses it, and can turn it over" {
  set_time_limit(120s)
  (id, are_drawn) = (each(0, 3, 34), each(false, true))
  tab = open_forest(journal: journal_of(4, [(94, 1), (45, 1), (7, 4)]))
  tab.click("Kneel")
  for (width, height) in windows(are_drawn) {
    tab.resize(width, height)
    tab.press_in(mushroom(id), "enter")
    expect_whole_mushroom(tab, width, height)

    // A flat cap is at its lowest when it's seen edge on.
    tab.type("Tilt", "29")
    expect tab.bounding_box(css(".specimen .figure")).height > 75.0
    tab.click("Turn it over")
    expect_whole_mushroom(tab, width, height)
    tab.click("Step back")
  }
}

test "in the smallest windows, she can reach all of the notebook, and never scrolls sideways" {
  set_time_limit(120s)
  (width, height) = each((320, 200), (427, 267), (1280, 200))
  tab = open_forest(journal: "not a journal")
  tab.resize(width, height)
  window = BoundingBox { x: 0.0, y: 0.0, width: F64(width), height: F64(height) }
  expect holds(window, tab.bounding_box(css(".toast")))
  for step in [
    "Dismiss", "Kinds 0/12", "Widow’s Tumblet", "Close", "Key", "Map", "How to play", "Close",
    "Another forest", "Set out",
  ] {
    tab.click(step)
    expect not tab.overflows_horizontally(css("html, aside, dialog"))
    if tab.count(css("dialog")) > 0 { expect holds(window, tab.bounding_box(css("dialog"))) }
  }
}

// Over the forest, the wheel zooms and a finger roams.
test "where the notebook is below the window, the forest leaves her room to scroll by" {
  (width, height) = each((320, 200), (427, 267), (320, 447))
  tab = open_forest()
  tab.resize(width, height)
  expect tab.bounding_box(css("#woods")).height < F64(height) - 60.0
  tab.scroll_by(css(".almanac"), 0.0, 400.0)
  expect tab.bounding_box(css("aside")).y < F64(height) - 100.0
}

test "on phones and desktops, the forest and the notebook share the window, which doesn't scroll" {
  set_time_limit(120s)
  tab = open_forest()
  for is_kneeling in [false, true] {
    if is_kneeling { tab.press_in(mushroom(94), "enter") }
    for (width, height, stage_width, stage_height) in [
      (320, 454, 320.0, 240.6), (360, 700, 360.0, 371.0), (768, 1024, 768.0, 542.7),
      (568, 320, 248.0, 320.0), (640, 280, 320.0, 280.0), (844, 390, 524.0, 390.0),
      (1280, 800, 896.0, 800.0),
    ] {
      tab.resize(width, height)
      (woods, notebook) = (tab.bounding_box(css("#woods")), tab.bounding_box(css("aside")))
      expect woods.width.is_near(stage_width, 0.1) and woods.height.is_near(stage_height, 0.1)
      expect woods.y == 0.0 and (notebook.y + notebook.height).is_near(F64(height), 0.1)
    }
  }
}

type Layout = one_column | stacked | side_by_side

test "the layout changes at just these sizes" {
  set_time_limit(120s)
  tab = open_forest()
  for (width, height, layout) in [
    (559, 447, Layout.one_column), (639, 279, :one_column), (1280, 239, :one_column),
    (559, 448, :stacked), (800, 1000, :stacked),
    (560, 447, :side_by_side), (639, 280, :side_by_side), (640, 279, :side_by_side),
    (1280, 240, :side_by_side), (801, 1000, :side_by_side),
  ] {
    tab.resize(width, height)
    (woods, notebook) = (tab.bounding_box(css("#woods")), tab.bounding_box(css("aside")))
    next_day = tab.bounding_box("Next day")
    match layout {
      :one_column => {
        expect next_day.y + next_day.height <= woods.y and woods.y + woods.height <= notebook.y
        expect woods.width == notebook.width
      }
      :stacked => {
        expect woods.y == 0.0 and woods.width == F64(width) and notebook.width == F64(width)
        expect notebook.y.is_near(woods.height, 0.1)
        expect (notebook.y + notebook.height).is_near(F64(height), 0.1)
      }
      :side_by_side => {
        expect woods.y == 0.0 and notebook.y == 0.0 and notebook.x.is_near(woods.width, 0.1)
      }
    }
  }
}
