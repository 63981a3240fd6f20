// How the forest and the notebook share a window, or take turns in one that's too small.
import test_tabs { css }
import ../helpers { mushroom, open_forest, report, stalk, work_through_key }
import ./windows {
  expect_stage_is_legible, expect_whole_mushroom, narrowest_sideways_phone, phone,
  too_small_to_share, wide_sideways_phone, zoomed_far_in,
}

with test_tabs

test "it fits a phone and a short window, and a finger can name a mushroom" {
  set_time_limit(120s)
  (width, height) = each(phone, wide_sideways_phone, narrowest_sideways_phone)
  tab = open_forest()
  tab.resize(width, height)
  expect not tab.overflows_horizontally(css("html"))
    and not tab.overflows_horizontally(css("aside"))
  expect tab.bounding_box(css("[role=tablist]")).height > 24.0
  expect not tab.bounding_box("Next day").overlaps(tab.bounding_box("Kneel"))
  tab.click("Kneel")
  expect not tab.overflows_horizontally(css(".stage .top"))
  tab.click("Stand up")

  tab.tap(mushroom(129))
  work_through_key(tab)
  tab.tap("Write it in the notebook")
  expect tab.is_visible("Walk on") and not tab.overflows_horizontally(css("aside"))
}

test "zoomed far in, a newcomer can search, and see, name and pick a mushroom, all by mouse" {
  set_time_limit(120s)
  (width, height) = each(zoomed_far_in)
  tab = open_forest()
  tab.resize(width, height)
  expect_stage_is_legible(tab)
  for button in ["Kneel", "Stand up", "Search here"] { tab.click(button) }
  expect report(tab) == ["2 to name here."]
  expect tab.texts(css(".reading li")) == ["Maple roots", "Sunny slope", "Moist ground"]
  expect_stage_is_legible(tab)

  // Number 94 is a little way east.
  tab.click("Stand up")
  tab.point_at(css("#woods"), 250.0, 100.0)
  tab.pointer_down()
  tab.point_at(css("#woods"), 60.0, 100.0)
  tab.pointer_up()
  tab.click(mushroom(94))
  expect_whole_mushroom(tab, width, height)
  tab.click("Turn it over")
  expect_whole_mushroom(tab, width, height)

  work_through_key(tab)
  for button in ["Write it in the notebook", "Pick it", "Next day"] { tab.click(button) }
  expect tab.count(stalk(94)) == 1 and tab.is_visible("Day 2")
  expect_stage_is_legible(tab)
}

// Over the forest, the wheel zooms and a finger roams.
test "where the notebook is below the window, the forest leaves her room to scroll by" {
  (width, height) = each(too_small_to_share)
  tab = open_forest()
  tab.resize(width, height)
  expect tab.bounding_box(css("#woods")).height < F64(height) - 60.0
  tab.scroll_by(css(".almanac"), 0.0, 400.0)
  expect tab.bounding_box(css("aside")).y < F64(height) - 100.0
}

test "on phones and desktops, the forest and the notebook share the window, which doesn't scroll" {
  set_time_limit(120s)
  tab = open_forest()
  for is_kneeling in [false, true] {
    if is_kneeling { tab.press_in(mushroom(94), "enter") }
    for (width, height, stage_width, stage_height) in [
      (320, 454, 320.0, 240.6), (360, 700, 360.0, 371.0), (768, 1024, 768.0, 542.7),
      (568, 320, 248.0, 320.0), (640, 280, 320.0, 280.0), (844, 390, 524.0, 390.0),
      (1280, 800, 896.0, 800.0),
    ] {
      tab.resize(width, height)
      (woods, notebook) = (tab.bounding_box(css("#woods")), tab.bounding_box(css("aside")))
      expect woods.width.is_near(stage_width, 0.1) and woods.height.is_near(stage_height, 0.1)
      expect woods.y == 0.0 and (notebook.y + notebook.height).is_near(F64(height), 0.1)
    }
  }
}

type Layout = one_column | stacked | side_by_side

// Three style sheets each give the sizes for one column, and they have to agree.
test "the page, the stage and the close-up change their layout at just these sizes" {
  set_time_limit(120s)
  tab = open_forest()
  for (width, height, layout) in [
    (559, 447, Layout.one_column), (639, 279, :one_column), (1280, 239, :one_column),
    (559, 448, :stacked), (800, 1000, :stacked),
    (560, 447, :side_by_side), (639, 280, :side_by_side), (640, 279, :side_by_side),
    (1280, 240, :side_by_side), (801, 1000, :side_by_side),
  ] {
    tab.resize(width, height)
    (woods, notebook) = (tab.bounding_box(css("#woods")), tab.bounding_box(css("aside")))
    next_day = tab.bounding_box("Next day")
    match layout {
      :one_column => {
        expect next_day.y + next_day.height <= woods.y and woods.y + woods.height <= notebook.y
        expect woods.width == notebook.width
      }
      :stacked => {
        expect woods.y == 0.0 and woods.width == F64(width) and notebook.width == F64(width)
        expect notebook.y.is_near(woods.height, 0.1)
        expect (notebook.y + notebook.height).is_near(F64(height), 0.1)
      }
      :side_by_side => {
        expect woods.y == 0.0 and notebook.y == 0.0 and notebook.x.is_near(woods.width, 0.1)
      }
    }

    expect next_day.overlaps(woods) == (layout != :one_column)
    tab.press_in(mushroom(94), "enter")
    is_reading_last = tab.bounding_box(css(".reading")).y > tab.bounding_box("Turn it over").y
    expect is_reading_last == (layout == :one_column)
    tab.press("escape")
  }
}
