// What searches teach her of each kind's season. In the first forest, days 1 to 7 are 1, 2, 3, 4,
// 0, 1 and 2 days after rain.
import test_tabs { BrowserTab, css }
import ./helpers {
  journal_of, mushroom, name_it, on_page_of, open_forest, report, search_at, season, wait_days,
}

with test_tabs

// A kind's season, and what the notebook makes of it for today.
fn forecast(tab: BrowserTab, within: Str = "aside") -> Text {
  "{season(tab, within: within)}; {tab.texts(css("{within} .prospect")).join("; ")}"
}

fn forecast_of(tab: BrowserTab, kind: Str) -> Text {
  on_page_of(tab, kind, () => forecast(tab, within: "dialog"))
}

test "a find that's up in searched ground narrows its kind's season, but isn't noted as seen" {
  set_time_limit(120s)
  tab = open_forest(journal: journal_of(3, [(94, 1)]))
  expect forecast_of(tab, "Tinker’s Mizzle") == "0–1 or 1–3 days after rain; May be up today"
  search_at(tab, 1084, 818)
  expect forecast_of(tab, "Tinker’s Mizzle") == "1–3 days after rain; Up today"
  expect forecast(tab) == "How long after rain?; May be up today" and tab.count(css(".pin")) == 1
  expect (tab.stored(:local, "journal") else "").contains(`"entries":[{"mushroom":94,"day":1}]`)
}

// Number 7 is a Hermit's Nodkin, whose saying is about dampness, and 69 is a Badger's Snickle.
test "a find that isn't up rules out that day, and reaches the rarest by the saying about days" {
  set_time_limit(120s)
  tab = open_forest(journal: journal_of(7, [(7, 3), (69, 3)]))
  search_at(tab, 403, 1936)
  expect forecast_of(tab, "Hermit’s Nodkin") == "3–5 days after rain; Not up today"
  expect forecast(tab) == "1–3 or 3–5 days after rain; May be up today"

  search_at(tab, 1147, 1006)
  expect report(tab) == ["Nothing new here. Your Badger’s Snickle isn’t up today."]
  expect forecast(tab) == "3–5 days after rain; Not up today"
}

test "an old search tells of a mushroom as soon as she names it, and not before" {
  set_time_limit(120s)
  tab = open_forest()
  search_at(tab, 1125, 1025)
  wait_days(tab, 2)
  expect forecast(tab) == "How long after rain?; May be up today"
  name_it(tab, 69)
  expect forecast(tab) == "3–5 days after rain; Up today"
  expect tab.texts(css(".news")) == ["A clue! Look for the Starlit Fuddle 3–5 days after rain."]
  tab.click("Walk on")
  expect forecast(tab) == "3–5 days after rain; Up today"
}

test "a stalk tells nothing, whichever seasons are in doubt" {
  set_time_limit(120s)
  (picked_on, in_doubt) = each((1, "0–1 or 1–3"), (3, "1–3 or 3–5"))
  picked = [(94, picked_on)]
  tab = open_forest(journal: journal_of(picked_on + 1, picked, pickings: picked))
  search_at(tab, 1084, 818)
  expect forecast_of(tab, "Tinker’s Mizzle") == "{in_doubt} days after rain; May be up today"
}

// Numbers 94 and 107 are both Tinker's Mizzles.
test "a find that's up beside a stalk still tells of their kind" {
  set_time_limit(120s)
  tab = open_forest(journal: journal_of(2, [(94, 1), (107, 1)], pickings: [(94, 1)]))
  search_at(tab, 1084, 818)
  expect forecast_of(tab, "Tinker’s Mizzle") == "1–3 days after rain; Up today"
}

// Number 45 is a Miller's Quibble, which is up 0 to 1 days after rain.
test "a search at a stalk leaves its seasons open, whether it's new or was saved" {
  set_time_limit(120s)
  tab = open_forest(journal: journal_of(2, [(45, 1)], pickings: [(45, 1)]))
  search_at(tab, 763, 1064)
  expect report(tab) == ["1 to name here. You picked your Miller’s Quibble here."]
  expect forecast_of(tab, "Miller’s Quibble") == "0–1 or 1–3 days after rain; May be up today"

  searched = journal_of(2, [(45, 1)], searches: [(763, 1064, 2)], pickings: [(45, 1)])
  reopened = open_forest(journal: searched)
  expect forecast_of(reopened, "Miller’s Quibble") == "0–1 or 1–3 days after rain; May be up today"
}

test "a find that's missing with no stalk still counts, whether or not she ever picked it" {
  set_time_limit(120s)
  (day, was_picked) = each((2, false), (7, true))
  tab = open_forest(
    journal: journal_of(day, [(45, 1)], pickings: [(45, 1)].filter(_ => was_picked))
  )
  search_at(tab, 763, 1064)
  expect forecast_of(tab, "Miller’s Quibble") == "0–1 days after rain; Not up today"
}

test "searching at a stalk every day tells her nothing, until the rain has taken it" {
  set_time_limit(120s)
  tab = open_forest(journal: journal_of(1, [(94, 1)], pickings: [(94, 1)]))
  for _ in 1..=4 {
    search_at(tab, 1084, 818)
    expect forecast_of(tab, "Tinker’s Mizzle").starts_with("0–1 or 1–3 days after rain;")
    wait_days(tab, 1)
  }

  search_at(tab, 1084, 818)
  expect forecast_of(tab, "Tinker’s Mizzle") == "1–3 days after rain; Not up today"
}

// Days 4 and 9 are both 4 days after rain.
test "a stalk doesn't mislead her about the rarest, and its find tells of it again once it's back" {
  set_time_limit(120s)
  tab = open_forest(journal: journal_of(4, [(69, 3)], pickings: [(69, 3)]))
  search_at(tab, 1147, 1006)
  expect forecast(tab) == "1–3 or 3–5 days after rain; May be up today"
  wait_days(tab, 5)
  expect forecast(tab) == "1–3 or 3–5 days after rain; May be up today"
  search_at(tab, 1147, 1006)
  expect forecast(tab) == "3–5 days after rain; Up today"
}

test "a find's first day is the day that she named it, though a search had turned it up before" {
  set_time_limit(120s)
  tab = open_forest()
  search_at(tab, 1084, 818)
  expect tab.count(mushroom(94)) == 1 and tab.is_visible("Kinds 0/12")
  tab.click("Next day")
  name_it(tab, 94)
  expect tab.texts(css("hgroup .eyebrow")) == ["Find 1 · day 2 · a new kind"]
}

test "each day, the notebook says whether all, some or none of the seasons that are left are up" {
  set_time_limit(120s)
  tab = open_forest(journal: journal_of(3, [(69, 3)]))
  var prospects = List<Text>()
  for _ in 3..=6 {
    prospects += tab.texts(css(".prospect"))
    tab.press_in("Next day", "enter")
  }

  expect prospects == ["Up today", "May be up today", "Not up today", "May be up today"]
}
