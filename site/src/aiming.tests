// Where Kneel and "Search here" go.
import random
import test_tabs { BoundingBox, BrowserTab, css }
import ./helpers {
  click_ground, journal_of, mushroom, open_forest, report, ring, ring_place, saved_searches,
  view_of, walk_to,
}

with test_tabs

// The pointer crosses the forest on its way to the button, as a real one has to.
fn by_mouse(tab: BrowserTab, button: Str) {
  frame = tab.bounding_box(css("#woods"))
  for share in [0.9, 0.4] {
    tab.point_at(css("#woods"), frame.width * share, frame.height * 0.4)
  }

  tab.click(button)
}

test "by mouse, she searches the spot that she chose near the edge of the map" {
  set_time_limit(120s)
  tab = open_forest(journal: journal_of(3, []))
  walk_to(tab, 2275, 225)
  by_mouse(tab, "Search here")
  expect report(tab) == ["3 to name here."] and saved_searches(tab) == [(45, 4, 3)]

  tab.resize(2560, 1440)
  walk_to(tab, 25, 1025)
  by_mouse(tab, "Search here")
  expect saved_searches(tab) == [(45, 4, 3), (0, 20, 3)]
}

test "by mouse, a search and Kneel both go to a spot in the corner" {
  set_time_limit(120s)
  button = each("Search here", "Kneel")
  tab = open_forest(journal: journal_of(7, [(7, 3), (69, 3)]))
  walk_to(tab, 425, 1925)
  chosen = ring_place(tab)
  expect chosen.0.is_near(425.0, 10.0) and chosen.1.is_near(1925.0, 10.0)
  by_mouse(tab, button)
  expect ring_place(tab) == chosen
  expect tab.bounding_box(ring()).overlaps(tab.bounding_box(css("#woods")))
  if button == "Search here" {
    expect report(tab) == ["Nothing new here. Your Hermit’s Nodkin isn’t up today."]
    expect saved_searches(tab) == [(8, 38, 7)]
  }
}

test "by mouse, she searches the spot that she chose while the whole forest was shown" {
  set_time_limit(120s)
  tab = open_forest(journal: journal_of(3, [(94, 1), (45, 1), (7, 3), (69, 3)]))
  tab.click("Show all")
  walk_to(tab, 2225, 1725)
  by_mouse(tab, "Search here")
  expect report(tab) == ["1 to name here."] and saved_searches(tab) == [(44, 34, 3)]
}

// Number 94 is at (1084, 818), and a Starlit Fuddle hides at (1200, 722).
test "a click marks the ground, and the ring stays there while the strip follows the mouse" {
  set_time_limit(120s)
  tab = open_forest(journal: journal_of(3, [(94, 1)]))
  click_ground(tab, 1210.0, 712.0)
  expect tab.count(ring()) == 1 and ring_place(tab) == (1210.0, 712.0)
  expect tab.texts(css(".reading li"))
    == ["Pine roots", "Sunny slope", "Dry ground", "Might suit the Starlit Fuddle"]

  tab.point_at(css(".world"), 780.0, 830.0)
  expect ring_place(tab) == (1210.0, 712.0)
  expect tab.texts(css(".reading li")) == ["Maple roots", "Sunny slope", "Moist ground"]
  by_mouse(tab, "Search here")
  expect report(tab) == ["3 to name here."] and saved_searches(tab) == [(24, 14, 3)]
}

test "the ring keeps to the ground that she clicked through the wheel and a drag, while it's in view" {
  tab = open_forest(journal: journal_of(3, [(94, 1)]))
  click_ground(tab, 1210.0, 712.0)
  tab.scroll_by(css("#woods"), 0.0, -100.0)
  for (to_x, is_kept) in [(200.0, true), (850.0, false)] {
    tab.point_at(css("#woods"), 100.0, 200.0)
    tab.pointer_down()
    tab.point_at(css("#woods"), to_x, 200.0)
    tab.pointer_up()
    (x, y) = if is_kept { (1210.0, 712.0) } else { (view_of(tab).0, view_of(tab).1) }
    expect ring_place(tab).0.is_near(x, 1.5) and ring_place(tab).1.is_near(y, 1.5)
  }
}

test "the ring stays on the ground that she clicked when the day changes" {
  tab = open_forest(journal: journal_of(3, [(94, 1)]))
  click_ground(tab, 1210.0, 712.0)
  tab.click("Next day")
  expect ring_place(tab) == (1210.0, 712.0)
  tab.click("Search here")
  expect report(tab) == ["1 to name here."] and saved_searches(tab) == [(24, 14, 4)]
}

test "the ring goes back to where she had walked after a zoom button, or a look at a mushroom" {
  set_time_limit(120s)
  steps: List<Text> = if each(true, false) { ["Zoom in"] } else { [mushroom(107), "Step back"] }
  tab = open_forest(journal: journal_of(3, [(94, 1)]))
  click_ground(tab, 1210.0, 712.0)
  for step in steps { tab.click(step) }
  expect ring_place(tab) == (1084.0, 818.0)
  tab.click("Search here")
  expect saved_searches(tab) == [(21, 16, 3)]
}

test "the strip keeps its reading when the mouse leaves the forest, until she moves" {
  tab = open_forest(journal: journal_of(3, [(94, 1)]))
  tab.point_at(css(".world"), 780.0, 830.0)
  tab.hover("How to play")
  expect tab.texts(css(".reading li")) == ["Maple roots", "Sunny slope", "Moist ground"]
  tab.press("+")
  expect tab.texts(css(".reading li"))
    == ["Pine roots", "Sunny slope", "Moist ground", "Might suit the Starlit Fuddle"]
}

test "passing the mouse over the ground marks nothing" {
  tab = open_forest(journal: journal_of(3, [(94, 1)]))
  tab.point_at(css(".world"), 1210.0, 712.0)
  expect tab.count(ring()) == 1 and ring_place(tab) == (1084.0, 818.0)
  by_mouse(tab, "Search here")
  expect report(tab) == ["1 to name here."] and saved_searches(tab) == [(21, 16, 3)]
}

// The ways in which she can move the ring.
type Way = map | tap | drag | keys

// Gives the place that she meant, if this is a way of choosing one.
fn move_ring(tab: BrowserTab, way: Way, edit rng: random.Rng) -> (F64, F64)? {
  (frame, world) = (tab.bounding_box(css("#woods")), tab.bounding_box(css(".world")))
  (x, y) = (frame.width * (0.02 + 0.96 * rng.float()), frame.height * (0.3 + 0.2 * rng.float()))
  match way {
    :map => {
      // Most are near an edge, where the picture can't follow her.
      east = [25, 2975, 25 + 50 * rng.below(60)][rng.below(3)]
      south = [25, 1975, 25 + 50 * rng.below(40)][rng.below(3)]
      walk_to(tab, east, south)
      return (F64(east), F64(south))
    }
    :tap => {
      tab.finger_down(css("#woods"), x, y)
      tab.finger_up()
      if tab.count(css(".specimen")) == 0 {
        scale = world.width / 3000.0
        return (
          ((x - world.x) / scale).clamp(0.0, 3000.0),
          ((y - world.y) / scale).clamp(0.0, 2000.0),
        )
      }

      tab.press("escape")
    }
    :drag => {
      tab.finger_down(css("#woods"), x, y)
      tab.finger_move(css("#woods"), frame.width - x, y + 60.0)
      tab.finger_up()
    }
    :keys => tab.press_in(css("#woods"), ["left", "right", "up", "down"][rng.below(4)])
  }

  none
}

test "at any zoom and size, both buttons go to the ring, wherever the mouse has been since" {
  set_time_limit(480s)

  // The largest window is slow to draw.
  (width, height, rounds) = each((1280, 800, 3), (2560, 1440, 1), (360, 700, 3), (844, 390, 3))
  var rng = random.new(width)
  tab = open_forest()
  tab.resize(width, height)
  for way in Way.all.flat_map(way => List.filled(rounds, way)) {
    tab.press_in(css("#woods"), ["0", "0", "-", "+"][rng.below(4)])
    meant = move_ring(tab, way, edit rng)
    (east, south) = ring_place(tab)
    if meant is some((x, y)) { expect east.is_near(x, 12.0) and south.is_near(y, 12.0) }

    is_search = rng.chance(0.6)
    by_mouse(tab, if is_search { "Search here" } else { css(".top > button") })
    expect ring_place(tab) == (east, south)
    expect tab.bounding_box(ring()).overlaps(tab.bounding_box(css("#woods")))
    if is_search {
      column = (east / 50.0).floor().to_int_clamped(0, 59)
      row = (south / 50.0).floor().to_int_clamped(0, 39)
      expect saved_searches(tab) == [(column, row, 1)]
      tab.store(:local, "journal", journal_of(1, []))
    }
  }
}

// The browser gives a finger some leeway, so a tap just beside a mushroom chooses that.
fn bare_ground(tab: BrowserTab, edit rng: random.Rng) -> (F64, F64) {
  mushrooms = tab.bounding_boxes(css(".mushroom"))
  loop {
    (x, y) = (F64(rng.between(20, 870)), F64(rng.between(80, 620)))
    fingertip = BoundingBox { x: x - 20.0, y: y - 20.0, width: 40.0, height: 40.0 }
    if not mushrooms.any(one => one.overlaps(fingertip)) { return (x, y) }
  }
}

type Step = press | drag | zoom | key | button

// Takes the same steps for the same seed, and gives where the ring is after each. The mouse wanders
// over the forest in between.
fn trail_of_ring(seed: Int, has_mouse: Bool) -> List<(F64, F64)> {
  var rng = random.new(seed), trail = List<(F64, F64)>()
  (tab, woods) = (open_forest(), css("#woods"))
  for _ in 0..14 {
    (x, y) = bare_ground(tab, edit rng)
    (to_x, to_y) = (F64(rng.between(20, 870)), F64(rng.between(80, 620)))
    step = if trail.size % 2 == 0 { Step.press } else { Step.all[rng.below(Step.all.size)] }
    match step {
      :press | :drag if has_mouse => {
        tab.point_at(woods, x, y)
        tab.pointer_down()
        if step == :drag { tab.point_at(woods, to_x, to_y) }
        tab.pointer_up()
      }
      :press | :drag => {
        tab.finger_down(woods, x, y)
        if step == :drag { tab.finger_move(woods, to_x, to_y) }
        tab.finger_up()
      }
      :zoom => tab.press_in(["Zoom in", "Show all"][rng.below(2)], "enter")
      :key => tab.press_in(woods, ["left", "right", "up", "down", "+", "-"][rng.below(6)])
      :button => tab.press_in(css(".top > button"), "enter")
    }

    if has_mouse { tab.point_at(woods, to_x, y) }
    expect tab.count(ring()) == 1
    trail.push(ring_place(tab))
  }

  tab.close()
  trail
}

test "a mouse leaves the ring just where a finger would, after every step" {
  set_time_limit(120s)
  seed = each(1, 2, 3)
  expect trail_of_ring(seed, true) == trail_of_ring(seed, false)
}
