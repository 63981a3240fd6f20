import test_tabs { css, open_tab, wait }
import ./helpers { click_ground, mushroom, open_forest, view_of }

with test_tabs

// Number 129 is an ivory Poacher's Mizzle in the first view, under a maple.

test "a click kneels at a mushroom, and Escape goes back to where she stood" {
  tab = open_forest()
  before = view_of(tab)
  tab.click(mushroom(129))
  expect tab.name_of(css(".specimen"))
    == "A mushroom with a rounded, plain ivory cap on a ringed stem with a slender foot"
  expect tab.count(css(".specimen .shape-rounded.color-ivory")) == 1
  expect tab.count(css(".specimen .foot-slender .ring")) == 1
  expect tab.texts(css(".reading li")) == ["Maple roots", "Sunny slope", "Moist ground"]

  tab.press("escape")
  expect tab.count(css(".specimen")) == 0
  expect view_of(tab) == before and tab.is_focused(css("#woods"))
}

test "a drag that starts on a mushroom pans, and the next click on bare ground doesn't kneel" {
  tab = open_forest()
  tab.hover(mushroom(129))
  tab.pointer_down()
  tab.point_at(css("#woods"), 200.0, 200.0)
  tab.pointer_up()
  click_ground(tab, 1000.0, 1150.0)
  expect tab.count(css(".specimen")) == 0
}

test "the underside shows only while the cap is tilted, by a drag, the slider or the button" {
  tab = open_forest()
  tab.press_in(mushroom(129), "enter")
  expect tab.count(css(".specimen .underside")) == 0

  tab.point_at(css(".specimen"), 0.0, -100.0)
  tab.pointer_down()
  tab.point_at(css(".specimen"), 0.0, -230.0)
  tab.pointer_up()
  expect tab.value("Tilt") == "100"
  expect tab.count(css(".specimen .tint-sooty .texture-ripples")) == 1
  expect tab.name_of(css(".specimen")).ends_with("and sooty ripples underneath")

  tab.type("Tilt", "10")
  expect tab.count(css(".specimen .underside")) == 0
  tab.click("Turn it over")
  expect tab.count(css(".specimen .underside")) == 1

  // The next one starts upright.
  tab.click("Step back")
  tab.click(mushroom(38))
  expect tab.value("Tilt") == "0" and tab.is_visible("Turn it over")
}

test "a second press swings the cap back before it has finished turning" {
  tab = open_tab("/")
  tab.set_frame_rate(10)
  wait(200ms)
  tab.click(mushroom(129))
  tab.click("Turn it over")
  wait(300ms)
  expect tab.count(css(".specimen .underside")) == 1 and tab.value("Tilt") != "100"
  tab.click("Turn it back")
  wait(1s)
  expect tab.value("Tilt") == "0"
}

test "she lets go of a mushroom when another tab moves on to a day when it isn't up" {
  tab = open_forest()
  tab.click(mushroom(129))
  tab.store(:local, "journal", `{"day": 3}`)
  expect tab.count(css(".specimen")) == 0 and tab.is_visible("Kneel")
}
