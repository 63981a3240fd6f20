// What the key says when she writes a name down has to be in sight.
import random
import test_tabs { BrowserTab, css, open_blank_tab, wait }
import ./helpers { is_drawn, mushroom, words_of }

with test_tabs

fn open_phone(width: Int, height: Int, keeps_still: Bool) -> BrowserTab {
  tab = open_blank_tab()
  tab.resize(width, height)
  tab.add_touch_screen()
  tab.set_frame_rate(5)
  tab.set_reduced_motion(keeps_still)
  tab.visit("/")
  wait(200ms)
  tab
}

// Whether all of it is in the part of the notebook that's in the window.
fn is_in_sight(tab: BrowserTab, selector: Str, window_height: Int) -> Bool {
  (box, notebook) = (tab.bounding_box(css(selector)), tab.bounding_box(css(".notebook")))
  (top, bottom) = (max(notebook.y, 0.0), min(notebook.y + notebook.height, F64(window_height)))
  box.y > top - 1.0 and box.y + box.height < bottom + 1.0
}

test "she sees that a name was wrong, though she had scrolled down to her answers" {
  set_time_limit(120s)
  (width, height) = each((360, 700), (320, 568), (390, 664), (667, 375))
  tab = open_phone(width, height, each(true, false))
  for step in [mushroom(129), "Rounded", "Plain", "Turn it over", "Pores"] {
    tab.tap(step)
    wait(1s)
  }

  tab.scroll_by(css(".notebook"), 0.0, 150.0)
  wait(1s)
  tab.tap("Write it in the notebook")
  wait(1s)
  expect tab.texts(css(".slip"))
    == ["It isn’t the Tinker’s Mizzle, which has pores under the cap. Look again."]
  expect is_in_sight(tab, ".slip", height) and tab.stored(:local, "journal") is none
}

// She goes wrong at each question in turn, and at last gets it right. The keyboard can press the
// button even when she has scrolled it out of sight.
test "wherever she had scrolled to, she sees what came of writing a name down" {
  set_time_limit(120s)
  (width, height, keeps_still) = each(
    (360, 700, true),
    (320, 454, true),
    (568, 320, true),
    (640, 280, false),
    (1280, 500, true),
    (320, 200, true),
    (427, 267, false),
  )

  var rng = random.new(width)
  tab = open_phone(width, height, keeps_still)
  tab.press_in(mushroom(129), "enter")
  tab.press_in("Turn it over", "enter")
  for wrong_at in [0, 0, 1, 1, 2, 2, -1] {
    wait(1s)
    while tab.count(css(".lead")) > 0 {
      answers = tab.count(css(".trail li"))
      right =
        tab.texts(css(".lead")).find_where(lead => words_of(lead).any(word => is_drawn(tab, word)))
      is_first = (right == 0) != (answers == wrong_at)
      tab.press_in(css(if is_first { ".lead:first-child" } else { ".lead:last-child" }), "enter")
    }

    tab.focus("Write it in the notebook")
    tab.scroll_by(css(".notebook"), 0.0, F64(rng.between(-100, 200)))
    wait(1s)
    tab.press("enter")
    wait(1s)
    expect is_in_sight(tab, if wrong_at < 0 { ".naming hgroup" } else { ".slip" }, height)
  }

  expect tab.is_visible("Walk on")
}
