import test_tabs { css, role }
import ./helpers { click_at, journal_of, mushroom, open_forest, view_of, words_of }

with test_tabs

test "the field guide counts each kind's finds, with doubles side by side" {
  tab = open_forest(journal: journal_of(1, [(94, 1), (129, 1), (107, 1), (45, 1)]))
  tab.click("Kinds 3/12")
  expect tab.texts(css(".tally"))
    == ["You’ve named 3 of the 12 kinds, in 4 finds. Each stands beside its double."]
  expect tab.texts(css(".kinds b"))[..2] == ["Tinker’s Mizzle", "Poacher’s Mizzle"]
  expect tab.texts(css(".kinds small"))[..3] == ["2 finds", "1 find", "Not found"]
  expect tab.count(css(".unfound")) == 9
}

test "a kind's page has its own finds and its double, and its map walks there" {
  tab = open_forest(journal: journal_of(1, [(94, 1), (129, 1), (107, 1)]))
  tab.click("Kinds 2/12")
  tab.click("Poacher’s Mizzle")
  expect tab.count(css("dialog .pin")) == 1
  expect tab.texts(css("dialog .habits b"))[0] == "Under maple"
  expect tab.texts(css(".double"))
    == ["Its double, the Tinker’s Mizzle, has pores under the cap and keeps to another tree."]

  click_at(tab, css(".chart"), 2000.0, 1400.0)
  expect tab.count(role(:dialog)) == 0 and view_of(tab).0.is_near(2000.0, 10.0)
}

test "the whole key has two lines for each fork, and a name opens its page" {
  tab = open_forest()
  tab.click("Key")
  lines = tab.texts(role(:treeitem))
  expect lines.size == 22
  expect lines[..4] == [
    "Cap: rounded",
    "Cap: plain",
    "Beneath: pores Tinker’s Mizzle",
    "Beneath: ripples Poacher’s Mizzle",
  ]
  tab.click(css("[role=treeitem]", showing: "Tinker’s Mizzle"))
  expect tab.texts(css("dialog h2")) == ["Tinker’s Mizzle"]
  expect tab.texts(css("dialog .habits b"))[0] == "Under which tree?"
}

test "each line of the whole key names the part that its words describe" {
  tab = open_forest(journal: journal_of(1, [], forest: each(5, 70)))
  tab.click("Key")
  lines = tab.texts(role(:treeitem))
  expect lines.size == 22
  for line in lines {
    (part, rest) = line.cut(':')
    expect part == match words_of(rest else "")[0] {
      "bare" | "ringed" => "Stem"
      "slender" | "swollen" => "Foot"
      "gills" | "pores" | "teeth" | "ripples" | "cream" | "pink" | "sooty" => "Beneath"
      else => "Cap"
    }
  }
}

test "each saying opens the page of the kind that it names, by its words or its pictures" {
  set_time_limit(120s)
  tab = open_forest()
  for name in ["Tinker’s Mizzle", "Miller’s Quibble", "Hermit’s Nodkin", "Badger’s Snickle"] {
    tab.press_in(css(".saying", showing: name), "enter")
    expect tab.texts(css("dialog h2")) == [name]
    tab.press("escape")
    expect tab.is_focused(css(".saying", showing: name))
  }

  row = css(".habits li:first-child")
  click_at(tab, row, tab.bounding_box(row).width - 10.0, 20.0)
  expect tab.texts(css("dialog h2")) == ["Tinker’s Mizzle"]
}

test "a saying on the rarest kind's own page turns to the other's" {
  tab = open_forest()
  tab.click("Kinds 0/12")
  tab.click("Starlit Fuddle")
  tab.click("Same days as the Badger’s Snickle")
  expect tab.texts(css("dialog h2")) == ["Badger’s Snickle"]
  tab.press("escape")
  expect tab.count(role(:dialog)) == 0 and tab.is_focused("Starlit Fuddle")
}

test "a saying opens its page while she's at a find, and that page's map takes her away" {
  set_time_limit(120s)
  tab = open_forest(journal: journal_of(3, [(0, 3)]))
  tab.click("Kneel")
  tab.press_in(mushroom(0), "enter")
  tab.click("Same tree as the Tinker’s Mizzle")
  expect tab.texts(css("dialog h2")) == ["Tinker’s Mizzle"]
  tab.press("escape")
  expect tab.count(role(:dialog)) == 0 and tab.is_visible("Walk on")

  tab.click("Same days as the Badger’s Snickle")
  click_at(tab, css("dialog .chart"), 2000.0, 1400.0)
  expect tab.count(css("dialog, .specimen")) == 0 and view_of(tab).0.is_near(2000.0, 10.0)
}
