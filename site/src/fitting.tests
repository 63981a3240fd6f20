// Windows of every size, down to those of a laptop that's zoomed to 400%.
import test_tabs { BoundingBox, BrowserTab, css }
import ./helpers { mushroom, open_forest, report, stalk, work_through_key }

with test_tabs

fn holds(outer: BoundingBox, inner: BoundingBox) -> Bool {
  inner.x > outer.x - 1.0
    and inner.y > outer.y - 1.0
    and inner.x + inner.width < outer.x + outer.width + 1.0
    and inner.y + inner.height < outer.y + outer.height + 1.0
}

// She may have to scroll down to them, but none is cut off or covers another.
fn expect_stage_is_legible(tab: BrowserTab) {
  stage = tab.bounding_box(css(".stage"))
  parts = tab.bounding_boxes(css(".stage .plaque, .stage .tip, .specimen .figure"))
  for part in parts {
    expect holds(stage, part) and parts.count(other => other.overlaps(part)) == 1
  }

  expect not tab.overflows_horizontally(css("html, aside, .stage .plaque"))
}

fn expect_whole_mushroom(tab: BrowserTab, width: Int, height: Int) {
  figure = tab.bounding_box(css(".specimen .figure"))
  expect holds(BoundingBox { x: 0.0, y: 0.0, width: F64(width), height: F64(height) }, figure)
  expect figure.height > 75.0
  expect_stage_is_legible(tab)
}

test "zoomed far in, a newcomer can search, and see, name and pick a mushroom, all by mouse" {
  set_time_limit(120s)
  (width, height) = each((427, 267), (480, 270), (512, 270), (320, 200))
  tab = open_forest()
  tab.resize(width, height)
  expect_stage_is_legible(tab)
  for button in ["Kneel", "Stand up", "Search here"] { tab.click(button) }
  expect report(tab) == ["2 to name here."]
  expect tab.texts(css(".reading li")) == ["Maple roots", "Sunny slope", "Moist ground"]
  expect_stage_is_legible(tab)

  // Number 94 is a little way east.
  tab.click("Stand up")
  tab.point_at(css("#woods"), 250.0, 100.0)
  tab.pointer_down()
  tab.point_at(css("#woods"), 60.0, 100.0)
  tab.pointer_up()
  tab.click(mushroom(94))
  expect_whole_mushroom(tab, width, height)
  tab.click("Turn it over")
  expect_whole_mushroom(tab, width, height)

  work_through_key(tab)
  for button in ["Write it in the notebook", "Pick it", "Next day"] { tab.click(button) }
  expect tab.count(stalk(94)) == 1 and tab.is_visible("Day 2")
  expect_stage_is_legible(tab)
}
