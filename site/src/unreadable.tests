// A saved journal that can't be read.
import test_tabs { BrowserTab, css, role, wait }
import ./fitting/windows { is_in_window, laptop, phone }
import ./helpers { journal_of, mushroom, open_forest }

with test_tabs

const notice = "Your saved notebooks couldn’t be read, so this is a new one."

// Forest 5 is on day 0.
const damaged =
  `{"forest":70,"day":4,"entries":[{"mushroom":94,"day":1}],"shelf":[[5,{"day":0,"entries":[]}]]}`

// It's an alert, so a screen reader says it too.
fn is_told(tab: BrowserTab) -> Bool { tab.count(role(:alert), showing: notice) == 1 }

test "she's told that her notebooks couldn't be read, without scrolling, until she reloads" {
  set_time_limit(120s)
  (width, height) = each(phone, laptop)
  tab = open_forest(journal: damaged)
  tab.resize(width, height)
  expect tab.texts(role(:status)) == ["Day 1 rained yesterday"] and tab.count(css(".pin")) == 0
  expect is_told(tab)
  box = tab.bounding_box(css(".toast", showing: notice))
  expect is_in_window(box, width, height) and box.height > 20.0

  // It covers neither the warning about real mushrooms nor the way to get help.
  expect not box.overlaps(tab.bounding_box(css("p", showing: "Every species here is invented")))
  tab.click("How to play")
  tab.press("escape")

  tab.click("Next day")
  wait(10m)
  expect is_told(tab) and tab.stored(:local, "journal.unread") == damaged
  tab.reload()
  expect not tab.screen().contains(notice) and tab.stored(:local, "journal.unread") == damaged
}

test "the notice outlasts kneeling and Escape, and is gone for good once she dismisses it" {
  set_time_limit(120s)
  tab = open_forest(journal: damaged)
  tab.click(mushroom(129))
  expect is_told(tab)
  tab.press("escape")
  expect is_told(tab)

  tab.click("Dismiss")
  expect not tab.screen().contains(notice)
  tab.click("Next day")
  expect not tab.screen().contains(notice) and tab.stored(:local, "journal.unread") == damaged
}

test "there's no notice for a newcomer, or for a find that's just left out" {
  tab = open_forest(journal: each(none, some(journal_of(1, [(5000, 1), (94, 1)]))))
  expect not tab.screen().contains(notice) and tab.count(role(:alert)) == 0
}

// Each of the journal's numbers is spoiled in turn.
test "whatever is wrong with a journal, she's told just when her notebooks have gone" {
  set_time_limit(120s)
  form = `{"forest":#,"day":#,"entries":[{"mushroom":#,"day":#}],"shelf":[[#,{"day":#}]]}`
  numbers = ["70", "4", "94", "1", "5", "3"]
  wrong = each("0", "100000", `"four"`, "")
  tab = open_forest()
  for spoiled in 0..numbers.size {
    var text = ""
    for i, piece in form.split('#').list() {
      text += piece + (if i == spoiled { wrong } else { numbers.get(i) else "" })
    }

    tab.store(:local, "journal", text)
    tab.reload()
    have_gone = tab.texts(role(:status)) != ["Day 4 rained 4 days ago"]
    expect is_told(tab) == have_gone
  }
}

test "one picking or search on a day that's out of range makes the journal unreadable" {
  set_time_limit(120s)
  journal = each(
    journal_of(1, [(94, 1)], pickings: [(94, 0)]),
    journal_of(1, [(94, 1)], searches: [(1084, 818, 100_000)]),
  )

  tab = open_forest(journal: journal)
  expect is_told(tab) and tab.count(css(".pin")) == 0
  tab.click("Next day")
  expect tab.stored(:local, "journal.unread") == journal
}

test "a tab that's open when the journal is damaged keeps its notebooks, and so has no notice" {
  set_time_limit(120s)
  tab = open_forest(journal: journal_of(4, [(94, 1)]))
  tab.store(:local, "journal", damaged, is_heard: each(true, false))
  tab.click("Next day")
  expect not is_told(tab) and tab.stored(:local, "journal.unread") == damaged
  tab.reload()
  expect tab.texts(role(:status)) == ["Day 5 raining"] and tab.count(css(".pin")) == 1
}
