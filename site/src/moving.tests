// Going from one forest to another, which must never cost her a find.
import test_tabs { css, role }
import ./helpers {
  journal_of, mushroom, name_it, open_forest, search_at, set_out_for, work_through_key,
}

with test_tabs

test "two presses of Enter take her elsewhere, and her notebook is there when she comes back" {
  set_time_limit(120s)
  tab = open_forest(journal: journal_of(4, [(94, 1), (129, 1)]))
  tab.press_in("Another forest", "enter")
  tab.press("enter")
  expect tab.count(css(".pin")) == 0

  tab.reload()
  set_out_for(tab, 70)
  expect tab.count(css(".pin")) == 2 and tab.texts(role(:status)) == ["Day 4 rained 4 days ago"]
}

test "setting out for the forest that she's in changes nothing" {
  set_time_limit(120s)
  tab = open_forest(journal: journal_of(4, [(94, 1), (129, 1)]))
  set_out_for(tab, 70)
  expect tab.count(css(".pin")) == 2 and tab.texts(role(:status)) == ["Day 4 rained 4 days ago"]
}

test "a tab that hasn't heard of a find doesn't lose it by setting out" {
  set_time_limit(120s)
  tab = open_forest()
  tab.store(:local, "journal", journal_of(1, [(94, 1)]), is_heard: false)
  set_out_for(tab, 1)
  set_out_for(tab, 70)
  expect tab.count(css(".pin")) == 1
}

test "a find goes in its own forest's notebook, though another tab has just left that forest" {
  set_time_limit(120s)
  tab = open_forest()
  tab.click(mushroom(129))
  work_through_key(tab)
  tab.store(:local, "journal", journal_of(1, [], forest: 1), is_heard: false)
  tab.click("Write it in the notebook")
  expect tab.is_visible("Forest 1") and tab.count(css(".pin")) == 0

  set_out_for(tab, 70)
  expect tab.count(css(".pin")) == 1
}

test "a notebook on the shelf is read back, and the open one takes its place" {
  set_time_limit(120s)
  first = `"day":4,"entries":[{"mushroom":94,"day":1}]`
  fifth = `"day":3,"entries":[]`
  tab = open_forest(journal: "\{\"forest\":5,{fifth},\"shelf\":[[70,\{{first}}]]}")
  set_out_for(tab, 70)
  untouched = `"searches":[],"pickings":[]`
  expect tab.stored(:local, "journal")
    == "\{\"forest\":70,{first},{untouched},\"shelf\":[[5,\{{fifth},{untouched}}]]}"
}

test "a notebook with a find, a picking and a search goes on the shelf in just this form" {
  set_time_limit(120s)
  tab = open_forest()
  name_it(tab, 94)
  tab.click("Pick it")
  search_at(tab, 1084, 818)
  tab.click("Next day")
  set_out_for(tab, 1)
  expect tab.stored(:local, "journal")
    == `{"forest":1,"day":1,"entries":[],"searches":[],"pickings":[],"shelf":[[70,{"day":2,`
      + `"entries":[{"mushroom":94,"day":1}],"searches":[{"column":21,"row":16,"day":1}],`
      + `"pickings":[{"mushroom":94,"day":1}]}]]}`
}

test "she's told which other forests she has finds in, since she may not know their numbers" {
  set_time_limit(120s)
  found = `{"entries":[{"mushroom":94,"day":1}]}`
  tab = open_forest(journal: "\{\"forest\":5,\"shelf\":[[70,{found}],[2,\{}],[9,{found}]]}")
  tab.click("Another forest")
  expect tab.texts(css(".shelf")) == ["You have finds in forest 9 and forest 70."]

  tab.store(:local, "journal", journal_of(1, [(94, 1)]))
  expect tab.count(css(".shelf")) == 0
}

test "a kind's page that another tab's leaving closed doesn't open again by itself" {
  set_time_limit(120s)
  tab = open_forest()
  tab.click("Kinds 0/12")
  tab.click("Poacher’s Mizzle")
  for number in [1, 70] {
    tab.store(:local, "journal", journal_of(1, [], forest: number))
    expect tab.count(role(:dialog)) == 0
  }
}

test "whatever she had open, she finds the forest as she left it after another tab's round trip" {
  set_time_limit(120s)
  tab = open_forest(journal: journal_of(1, [(94, 1)]))
  other = open_forest(journal: journal_of(1, [(94, 1)]))
  section = each("Map", "Kinds 1/12", "Key")
  tab.click(section)
  before = tab.screen()
  match section {
    "Map" => tab.press_in(mushroom(129), "enter")
    "Key" => tab.click(css("[role=treeitem]", showing: "Tinker’s Mizzle"))
    else => tab.click("Poacher’s Mizzle")
  }

  set_out_for(other, 1)
  set_out_for(other, 70)
  expect tab.screen() == before
}
