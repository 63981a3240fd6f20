// Picking a mushroom, and the stalk that it leaves. In the first forest it rains on days 5 and 11.
// Numbers 94 and 107 are Tinker's Mizzles, which are up 1 to 3 days after rain.
import test_tabs { BrowserTab, css, open_tab, wait }
import ./fitting/windows { is_in_window, laptop, phone }
import ./helpers {
  answer_question, click_ground, is_drawn, journal_of, mushroom, name_it, open_forest, places_of,
  set_out_for, stalk, view_of, wait_days, work_through_key,
}
import ./rules/place { Place }

with test_tabs

fn after_picking_94(day: Int) -> BrowserTab {
  open_forest(journal: journal_of(day, [(94, 1)], pickings: [(94, 1)]))
}

// What's in a mushroom's place today and on each of the next days: a stalk (|), itself (T) or
// nothing (.).
fn watch(tab: BrowserTab, id: Int, days: Size) -> Text {
  var seen = ""
  for i in 0..days {
    if i > 0 { wait_days(tab, 1) }
    shown = "|".repeat(tab.count(stalk(id))) + "T".repeat(tab.count(mushroom(id)))
    seen.add(if shown.is_empty() { "." } else { shown })
  }

  seen
}

// What the Kinds tab says after its first two sentences.
fn basket(tab: BrowserTab) -> Text {
  tab.click(css("[role=tab]", showing: "Kinds"))
  (_, rest) = tab.texts(css(".tally"))[0].cut_text("Each stands beside its double.")
  added = rest else panic("the Kinds tab has other words")
  tab.click("Map")
  added.trim()
}

test "she can pick a mushroom only once she has named it, and only that one is picked" {
  set_time_limit(120s)
  tab = open_forest()
  tab.click(mushroom(94))
  while tab.count(css(".lead")) > 0 {
    expect not tab.is_visible("Pick it")

    // She gets the last question wrong, which is the one about the underside.
    is_last = tab.count(css(".lead:disabled")) > 0
    if is_last { tab.click("Turn it over") }
    answer_question(tab, word => is_drawn(tab, word) != is_last)
  }

  expect not tab.is_visible("Pick it")
  tab.click("Write it in the notebook")
  expect tab.count(css(".slip")) == 1 and not tab.is_visible("Pick it")

  work_through_key(tab)
  tab.click("Write it in the notebook")
  expect tab.is_visible("Pick it")
  tab.click("Pick it")
  expect tab.count(css(".specimen")) == 0 and tab.count(css(".pin")) == 1
  expect places_of(tab, ".cut-stalk .soil") == [Place { x: 1084, y: 818 }]
  expect tab.attribute(stalk(94), "aria-label") == "The cut stalk of your Tinker’s Mizzle"
  expect tab.count(mushroom(94)) == 0 and tab.count(mushroom(107)) == 1
  expect basket(tab) == "1 in your basket."
}

test "picking leaves her just where walking on would, which picks nothing" {
  set_time_limit(120s)
  tab = open_forest(journal: journal_of(1, [(94, 1), (107, 1)]))
  before = view_of(tab)
  expect basket(tab) == ""
  for (button, stalks) in [("Walk on", 0), ("Pick it", 1)] {
    tab.press_in(mushroom(94), "enter")
    tab.click(button)
    expect view_of(tab) == before and tab.is_focused(css("#woods"))
    expect tab.count(css(".cut-stalk")) == stalks
  }
}

test "neither a click, a tap nor a key chooses a stalk" {
  set_time_limit(120s)
  tab = after_picking_94(2)
  saved = tab.stored(:local, "journal")
  click_ground(tab, 1084.0, 810.0)
  tab.finger_down(css(".world"), 1084.0, 810.0)
  tab.finger_up()
  for key in ["enter", "space"] { tab.press_in(css("#woods"), key) }
  expect tab.count(css(".cut-stalk[tabindex], .cut-stalk [tabindex]")) == 0
  expect tab.count(css(".specimen")) == 0 and tab.stored(:local, "journal") == saved
}

test "after the rain it's the same find, and she can pick it again" {
  set_time_limit(120s)
  tab = after_picking_94(1)
  expect watch(tab, 94, 6) == "||||.T"
  expect tab.texts(css(".mushroom[data-id='94'] .tag text")) == ["Tinker’s"]
  tab.press_in(mushroom(94), "enter")
  expect tab.texts(css("hgroup .eyebrow")) == ["Find 1 · day 1 · a new kind"]
  tab.click("Pick it")
  expect tab.count(css(".pin")) == 1 and basket(tab) == "2 in your basket."
  expect watch(tab, 94, 7) == "|||||.T"
}

// Number 45 is a Miller's Quibble, which is up 0 to 1 days after rain.
test "one that's picked in the rain waits for the rain after that" {
  set_time_limit(120s)
  tab = open_forest(journal: journal_of(5, []))
  name_it(tab, 45)
  tab.click("Pick it")
  expect watch(tab, 45, 7) == "||||||T"
}

// Number 0 is a Starlit Fuddle.
test "the stalk of one that hides is seen standing or kneeling, and it hides again when it's back" {
  set_time_limit(120s)
  tab = open_forest(journal: journal_of(3, []))
  tab.click("Kneel")
  name_it(tab, 0)
  tab.click("Pick it")
  expect watch(tab, 0, 1) == "|"
  tab.click("Stand up")
  expect watch(tab, 0, 6) == "||...."
  tab.click("Kneel")
  expect watch(tab, 0, 1) == "T"
}

test "a picking is saved, and stays with its own forest" {
  set_time_limit(120s)
  tab = open_forest()
  name_it(tab, 94)
  tab.click("Pick it")
  tab.reload()
  expect watch(tab, 94, 1) == "|" and basket(tab) == "1 in your basket."

  set_out_for(tab, 1)
  tab.click("Kneel")
  expect watch(tab, 94, 1) == "T" and tab.count(css(".cut-stalk")) == 0 and basket(tab) == ""
  set_out_for(tab, 70)
  expect watch(tab, 94, 1) == "|" and basket(tab) == "1 in your basket."
}

test "an edited journal opens with just the pickings that could be true" {
  pickings = [(94, 1), (94, 1), (107, 1), (9999, 1)]
  tab = open_forest(journal: journal_of(2, [(94, 1)], pickings: pickings))
  expect tab.count(css(".cut-stalk")) == 1
    and watch(tab, 94, 1) == "|"
    and watch(tab, 107, 1) == "T"
  expect basket(tab) == "1 in your basket."
}

test "choosing a mushroom doesn't pick it, though a picking for that day was left out" {
  tab = open_forest(journal: journal_of(2, [(94, 1)], pickings: [(94, 2)]))
  tab.press_in(mushroom(94), "enter")
  tab.click("Walk on")
  expect watch(tab, 94, 1) == "T"
}

test "if the notebook has a search from a later day, Pick it only walks on" {
  set_time_limit(120s)
  journal = journal_of(1, [(94, 1)], searches: [(2275, 225, 2)])
  tab = open_forest(journal: journal)
  before = tab.screen()
  tab.click(mushroom(94))
  tab.click("Pick it")
  expect tab.screen() == before and tab.count(css(".specimen")) == 0
  expect watch(tab, 94, 1) == "T" and basket(tab) == ""
  expect tab.stored(:local, "journal") == journal
}

test "of two tabs at one mushroom, the one that doesn't pick it steps back" {
  set_time_limit(120s)
  (first, second) = (open_forest(journal: journal_of(1, [(94, 1)])), open_tab("/"))
  for tab in [first, second] { tab.press_in(mushroom(94), "enter") }
  first.click("Pick it")
  wait(1s)
  expect second.count(css(".specimen")) == 0 and watch(second, 94, 1) == "|"
}

test "she can pick it though another tab has moved on a day since she chose it" {
  tab = open_forest(journal: journal_of(1, [(94, 1)]))
  tab.press_in(mushroom(94), "enter")
  tab.store(:local, "journal", journal_of(2, [(94, 1)]))
  tab.click("Pick it")
  expect watch(tab, 94, 1) == "|"
}

test "a picking keeps another tab's, and goes in its own notebook though that tab has moved on" {
  set_time_limit(120s)
  tab = open_forest(journal: journal_of(1, [(94, 1)]))
  tab.press_in(mushroom(94), "enter")
  left = journal_of(1, [(94, 1), (107, 1)], pickings: [(107, 1)])
  tab.store(:local, "journal", "\{\"forest\":1,\"shelf\":[[70,{left}]]}", is_heard: false)
  tab.click("Pick it")
  expect tab.is_visible("Forest 1") and tab.count(css(".cut-stalk")) == 0
  set_out_for(tab, 70)
  expect watch(tab, 94, 1) == "|" and watch(tab, 107, 1) == "|"
  expect basket(tab) == "2 in your basket."
}

test "a finger and the keyboard can both pick, with a button that's beside Walk on" {
  set_time_limit(120s)
  (width, height) = each(phone, laptop)
  tab = open_forest(journal: journal_of(1, [(107, 1), (94, 1)]))
  tab.resize(width, height)
  tab.tap(mushroom(94))
  (walk_on, pick) = (tab.bounding_box("Walk on"), tab.bounding_box("Pick it"))
  expect pick.y == walk_on.y and pick.height == walk_on.height and not pick.overlaps(walk_on)
  expect is_in_window(pick, width, height)
  tab.tap("Pick it")

  tab.press_in(mushroom(107), "enter")
  for _ in 0..2 { tab.press("tab") }
  expect tab.is_focused("Pick it")
  tab.press("space")
  expect watch(tab, 94, 1) == "|" and watch(tab, 107, 1) == "|"
}
