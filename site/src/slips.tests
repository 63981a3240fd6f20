// The things that people do by accident, and that browsers do to them.
import test_tabs { BrowserTab, css, wait }
import ./helpers { click_ground, mushroom, name_it, open_forest, work_through_key }

with test_tabs

test "a double click answers one question, and writes down one find" {
  tab = open_forest()
  tab.click(mushroom(129))
  tab.double_click("Rounded")
  expect tab.texts(css(".trail b")) == ["Rounded"]
  work_through_key(tab)
  tab.double_click("Write it in the notebook")
  expect tab.texts(css("hgroup .eyebrow")) == ["Find 1 · day 1 · a new kind"]
}

test "a right click on a mushroom isn't taken up by the next click elsewhere" {
  tab = open_forest()
  tab.right_click(mushroom(129))
  click_ground(tab, 1000.0, 1120.0)
  expect tab.count(css(".specimen")) == 0
}

// Drags the forest until a mushroom is at this point of the window, and taps it there.
fn tap_mushroom_at(tab: BrowserTab, x: F64, y: F64) {
  halo = tab.bounding_box(css(".mushroom[data-id='129'] .halo"))
  tab.finger_down(css("#woods"), halo.x + halo.width / 2.0, halo.y + halo.height / 2.0)
  tab.finger_move(css("#woods"), x, y)
  tab.finger_up()
  wait(1s)
  tab.finger_down(css("#woods"), x, y)
  tab.finger_up()
}

test "a tap on a mushroom doesn't also move the slider that appears under the finger" {
  tab = open_forest()
  tab.resize(390, 700)
  tap_mushroom_at(tab, 150.0, 345.0)
  expect tab.value("Tilt") == "0"
}

test "wherever a mushroom is tapped, it opens upright and at the first question" {
  set_time_limit(120s)
  y = each(70.0, 200.0, 320.0, 335.0, 355.0)
  tab = open_forest()
  tab.resize(390, 700)
  for x in [40.0, 195.0, 340.0] {
    tap_mushroom_at(tab, x, y)
    expect tab.value("Tilt") == "0" and tab.is_focused(css("h2", text: "What shape is the cap?"))
    tab.press("escape")
  }
}

test "a tilt that's interrupted stays where it got to" {
  tab = open_forest()
  tab.tap(mushroom(129))
  tab.finger_down(css(".specimen"), 0.0, -100.0)
  tab.finger_move(css(".specimen"), 0.0, -150.0)
  tab.cancel_touch()
  reached = tab.value("Tilt")
  tab.point_at(css(".specimen"), 0.0, -220.0)
  expect reached != "0" and tab.value("Tilt") == reached
}

test "she can go on naming when the browser has no room to save" {
  tab = open_forest()
  tab.set_storage_full(true)
  name_it(tab, 129)
  expect tab.is_visible("Walk on")
  expect tab.has_text(css("body"), "Your changes couldn't be saved on this device.")
}

test "random clicks and keys never break the page" {
  set_time_limit(120s)
  tab = open_forest()
  if each(false, true) { tab.click(mushroom(129)) }
  tab.run_random_steps(40)
  expect tab.count(css("#woods")) == 1
}
