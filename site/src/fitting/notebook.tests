// The notebook has to fit the window, and what it tells her has to be in sight.
import random
import test_tabs { BrowserTab, css, open_blank_tab, wait }
import ../helpers { is_drawn, mushroom, open_forest, words_of }
import ./windows {
  is_in_window, is_inside, laptop_at_300_percent, laptop_at_400_percent, lowest_sideways_phone,
  narrowest_sideways_phone, phone, short_laptop, sideways_phone, small_phone, smallest_phone,
  too_small_to_share, wide_phone,
}

with test_tabs

fn open_phone(width: Int, height: Int, keeps_still: Bool) -> BrowserTab {
  tab = open_blank_tab()
  tab.resize(width, height)
  tab.add_touch_screen()
  tab.set_frame_rate(5)
  tab.set_reduced_motion(keeps_still)
  tab.visit("/")
  wait(200ms)
  tab
}

// Whether all of it is in the part of the notebook that's in the window.
fn is_in_sight(tab: BrowserTab, target: Str, width: Int, height: Int) -> Bool {
  box = tab.bounding_box(target)
  is_inside(box, tab.bounding_box(css(".notebook"))) and is_in_window(box, width, height)
}

test "on a phone, she sees that the species are invented without scrolling" {
  set_time_limit(120s)
  (width, height) = phone
  tab = open_forest()
  tab.resize(width, height)
  for is_naming in [false, true] {
    if is_naming { tab.tap(mushroom(129)) }
    box = tab.bounding_box(css("p", showing: "Every species here is invented."))
    expect is_in_window(box, width, height) and box.height > 10.0
  }

  for step in ["Step back", "Kinds 0/12", "Poacher’s Mizzle"] { tab.click(step) }
  eyebrow = css("dialog .eyebrow", text: "An invented species · 0 finds")
  expect is_in_window(tab.bounding_box(eyebrow), width, height)
}

test "she sees that a name was wrong, though she had scrolled down to her answers" {
  set_time_limit(120s)
  (width, height) = each(phone, small_phone, wide_phone, sideways_phone)
  tab = open_phone(width, height, each(true, false))
  for step in [mushroom(129), "Rounded", "Plain", "Turn it over", "Pores"] {
    tab.tap(step)
    wait(1s)
  }

  tab.scroll_by(css(".notebook"), 0.0, 150.0)
  wait(1s)
  tab.tap("Write it in the notebook")
  wait(1s)
  expect tab.texts(css(".slip"))
    == ["It isn’t the Tinker’s Mizzle, which has pores under the cap. Look again."]
  expect is_in_sight(tab, css(".slip"), width, height) and tab.stored(:local, "journal") is none
}

// She goes wrong at each question in turn, and at last gets it right. The keyboard can press the
// button even when she has scrolled it out of sight.
test "wherever she had scrolled to, she sees what came of writing a name down" {
  set_time_limit(120s)
  ((width, height), keeps_still) = each(
    (phone, true),
    (smallest_phone, true),
    (narrowest_sideways_phone, true),
    (lowest_sideways_phone, false),
    (short_laptop, true),
    (laptop_at_400_percent, true),
    (laptop_at_300_percent, false),
  )

  var rng = random.new(width)
  tab = open_phone(width, height, keeps_still)
  tab.press_in(mushroom(129), "enter")
  tab.press_in("Turn it over", "enter")
  for wrong_at in [0, 0, 1, 1, 2, 2, -1] {
    wait(1s)
    while tab.count(css(".lead")) > 0 {
      answers = tab.count(css(".trail li"))
      right =
        tab.texts(css(".lead")).find_where(lead => words_of(lead).any(word => is_drawn(tab, word)))
      is_first = (right == 0) != (answers == wrong_at)
      tab.press_in(css(if is_first { ".lead:first-child" } else { ".lead:last-child" }), "enter")
    }

    tab.focus("Write it in the notebook")
    tab.scroll_by(css(".notebook"), 0.0, F64(rng.between(-100, 200)))
    wait(1s)
    tab.press("enter")
    wait(1s)
    outcome = css(if wrong_at < 0 { ".naming hgroup" } else { ".slip" })
    expect is_in_sight(tab, outcome, width, height)
  }

  expect tab.is_visible("Walk on")
}

test "in the smallest windows, she can reach all of the notebook, and never scrolls sideways" {
  set_time_limit(120s)
  (width, height) = each(too_small_to_share)
  tab = open_forest(journal: "not a journal")
  tab.resize(width, height)
  expect is_in_window(tab.bounding_box(css(".toast")), width, height)
  for step in [
    "Dismiss", "Kinds 0/12", "Widow’s Tumblet", "Close", "Key", "Map", "How to play", "Close",
    "Another forest", "Set out",
  ] {
    tab.click(step)
    expect not tab.overflows_horizontally(css("html, aside, dialog"))
    if tab.count(css("dialog")) > 0 {
      expect is_in_window(tab.bounding_box(css("dialog")), width, height)
    }
  }
}
