import test_tabs { css, open_tab, wait }
import ./helpers { journal_of, mushroom, open_forest, ring, ring_place, view_of }

with test_tabs

test "dragging moves the forest with the pointer, and stops when it's let go" {
  tab = open_forest()
  (x, y, scale) = view_of(tab)
  tab.point_at(css("#woods"), 400.0, 400.0)
  tab.pointer_down()
  tab.point_at(css("#woods"), 300.0, 460.0)
  tab.pointer_up()
  tab.point_at(css("#woods"), 200.0, 200.0)
  expect view_of(tab).0.is_near(x + 100.0 / scale, 1.5)
  expect view_of(tab).1.is_near(y - 60.0 / scale, 1.5)
}

test "the arrow keys glide, and stop at the forest's edge" {
  tab = open_tab("/")
  tab.set_frame_rate(5)
  wait(200ms)
  tab.press_in(css("#woods"), "-")
  for _ in 0..25 { tab.press_in(css("#woods"), "left") }
  wait(2s)
  expect tab.bounding_box(css(".world")).x == 0.0
}

test "kneeling zooms in, and so do the wheel and the buttons" {
  tab = open_forest()
  standing = view_of(tab).2
  tab.click("Kneel")
  expect view_of(tab).2.is_near(standing * 2.2, 0.01)
  tab.click("Stand up")
  expect view_of(tab).2 == standing

  tab.scroll_by(css("#woods"), 0.0, -100.0)
  expect view_of(tab).2 > standing
  tab.click("Show all")
  expect tab.is_disabled("Zoom out")
  (frame, world) = (tab.bounding_box(css("#woods")), tab.bounding_box(css(".world")))
  expect world.width.is_near(frame.width, 1.0) and world.height < frame.height
}

test "a pinch zooms, and one that's interrupted leaves nothing held" {
  tab = open_forest()
  before = view_of(tab).2
  tab.finger_down(css("#woods"), 350.0, 400.0)
  tab.finger_down(css("#woods"), 450.0, 400.0, finger: 2)
  tab.finger_move(css("#woods"), 550.0, 400.0, finger: 2)
  expect view_of(tab).2.is_near(before * 2.0, 0.05)
  tab.cancel_touch()
  expect tab.count(css("#woods.dragging")) == 0
}

// In forest 1, a beech at (1428, 1010) reaches 142 and a birch at (1564, 1225) reaches 151.
test "the reading and the drawn roots follow the pointer" {
  tab = open_forest(journal: `{"forest": 1}`)
  tab.click("Show all")
  tab.point_at(css(".world"), 1490.0, 1118.0)
  expect tab.texts(css(".reading li")) == ["Birch and beech roots", "Sunny slope", "Wet ground"]
  expect tab.count(css(".roots > g")) == 2

  tab.point_at(css(".world"), 1600.0, 1300.0)
  expect tab.texts(css(".reading li")) == ["Birch roots", "Shaded slope", "Wet ground"]
  reach = tab.bounding_box(css(".roots .tree-birch circle"))
  expect (reach.width / view_of(tab).2).is_near(302.0, 8.0)

  tab.point_at(css(".world"), 1720.0, 800.0)
  expect tab.texts(css(".reading li")) == ["Oak roots", "Sunny slope", "Dry ground"]
}

test "the arrow keys walk from the start, and from any control over the forest, but not from the notebook" {
  set_time_limit(120s)
  tab = open_forest()
  var x = view_of(tab).0
  tab.press("right")
  expect view_of(tab).0 > x
  for control in ["Next day", mushroom(129)] {
    x = view_of(tab).0
    tab.press_in(control, "right")
    expect view_of(tab).0 > x
  }

  x = view_of(tab).0
  tab.press_in("Map", "right")
  expect view_of(tab).0 == x
}

test "she comes back to where she made her last find" {
  tab = open_forest(journal: journal_of(3, [(94, 1), (0, 3)]))
  expect view_of(tab).0.is_near(1200.0, 1.0) and view_of(tab).1.is_near(722.0, 1.0)
}

test "a tap marks the ground, and she kneels there" {
  tab = open_forest()
  tab.finger_down(css(".world"), 1000.0, 1120.0)
  tab.finger_up()
  expect tab.count(ring()) == 1
  tab.click("Kneel")
  expect view_of(tab).0.is_near(1000.0, 2.0) and view_of(tab).1.is_near(1120.0, 2.0)
}

test "the arrow keys read the ground at the forest's edge, as the mouse can" {
  set_time_limit(120s)
  tab = open_forest(journal: journal_of(4, [(7, 4)]))
  for _ in 0..8 { tab.press("left") }
  expect ring_place(tab).0 == 0.0
  by_keys = tab.texts(css(".reading li"))

  tab.point_at(css(".world"), 1.0, ring_place(tab).1)
  expect tab.texts(css(".reading li")) == by_keys
}

// From the last find, which is near the south-west corner.
test "at any zoom, the arrow keys bring the ring to a place, and keep it in view" {
  set_time_limit(120s)
  (zoom, x, y) = each(
    ("0", 3000.0, 0.0),
    ("0", 2400.0, 500.0),
    ("-", 900.0, 2000.0),
    ("+", 0.0, 2000.0),
    ("+", 150.0, 1500.0),
  )

  tab = open_forest(journal: journal_of(4, [(7, 4)]))
  tab.press(zoom)
  frame = tab.bounding_box(css("#woods"))

  // Each press goes a tenth of the way across the window.
  half_step = frame.width / 20.0 / view_of(tab).2
  for _ in 0..24 {
    (east, south) = (x - ring_place(tab).0, y - ring_place(tab).1)
    if east.abs() > half_step {
      tab.press(if east > 0.0 { "right" } else { "left" })
    } else if south.abs() > half_step {
      tab.press(if south > 0.0 { "down" } else { "up" })
    } else {
      break
    }
  }

  expect ring_place(tab).0.is_near(x, half_step) and ring_place(tab).1.is_near(y, half_step)
  expect tab.bounding_box(ring()).overlaps(frame)
}
