// What the maps and the strip show of the squares that are crossed off.
import test_tabs { BrowserTab, css }
import ./helpers {
  journal_of, mushroom, name_it, on_page_of, open_forest, report, search_at, set_out_for, wait_days,
}

with test_tabs

const four_clues = [(94, 1), (45, 1), (7, 3), (69, 3)]
const five_percent = "The Starlit Fuddle might grow in this 5% of the forest."

// Each hatched square begins at its north-west corner, as in "M950 700h50 …".
fn hatched(tab: BrowserTab, within: Str = "aside") -> List<Text> {
  if tab.count(css("{within} .hatched")) == 0 { return [] }
  path = tab.attribute(css("{within} .hatched"), "d") else panic("the hatching has no shape")
  path.split('M').list()[1..].map(square => "{square.cut('h').0}")
}

fn caption(tab: BrowserTab, within: Str = "aside") -> Text {
  tab.texts(css("{within} .map figcaption"))[0]
}

// The strip's word on the rarest kind, if it has one.
fn strip_at(tab: BrowserTab, x: F64, y: F64) -> List<Text> {
  tab.press_in(css("#woods"), "0")
  tab.point_at(css(".world"), x, y)
  tab.texts(css(".reading li"))[3..]
}

// The square that's left open holds number 107, another Tinker's Mizzle.
test "each kind's map hatches its own squares" {
  set_time_limit(120s)
  tab = open_forest(journal: journal_of(3, [(94, 1)]))
  search_at(tab, 1084, 818)
  expect hatched(tab) == [] and not caption(tab).contains("searched")

  (squares, words) = on_page_of(tab, "Tinker’s Mizzle", () => {
    (hatched(tab, within: "dialog"), caption(tab, within: "dialog"))
  })

  expect words.ends_with("of the forest. You’ve searched 6% of it.")
  expect squares.size == 24 and squares.has("950 700") and squares.has("1150 900")
  expect squares.has("1050 800") and not squares.has("1050 850")

  tab.press_in(mushroom(94), "enter")
  expect hatched(tab) == squares and caption(tab) == words
}

test "an old search is hatched once she settles the season, and the purple stays as it was" {
  set_time_limit(120s)
  tab = open_forest(journal: journal_of(4, four_clues))
  purple = tab.attribute(css(".wash"), "d") else ""
  expect purple.split('M').list().size - 1 == 105
  search_at(tab, 1975, 1675)
  expect report(tab) == ["1 to name here."] and hatched(tab) == [] and caption(tab) == five_percent

  tab.press_in(mushroom(69), "enter")
  tab.click("Walk on")
  expect hatched(tab).size == 24 and caption(tab) == "{five_percent} You’ve searched 22% of it."
  expect tab.attribute(css(".wash"), "d") == purple

  name_it(tab, 35)
  tab.click("Walk on")
  expect hatched(tab).size == 25 and caption(tab) == "{five_percent} You’ve searched 23% of it."
}

test "a map with no purple is hatched too, and gives no share" {
  set_time_limit(120s)
  tab = open_forest()
  search_at(tab, 2275, 225)
  expect report(tab) == ["3 to name here."] and hatched(tab) == []

  wait_days(tab, 2)
  tab.press_in("Search here", "enter")
  expect hatched(tab).size == 23 and tab.count(css(".shading")) == 0
  expect caption(tab) == "Your finds are pinned here. Choose a spot to walk there."
  expect strip_at(tab, 2275.0, 325.0) == []

  name_it(tab, 1)
  tab.click("Walk on")
  expect hatched(tab).size == 24
}

test "she's told when she has searched it all and named every one, and that lasts" {
  set_time_limit(240s)
  tab = open_forest(journal: journal_of(3, four_clues))
  for (x, y) in [
    (1975, 1675), (1575, 1625), (2175, 1675), (1225, 675), (1725, 1625), (1325, 1575), (975, 675),
    (975, 225), (1175, 425), (2125, 1425),
  ] {
    search_at(tab, x, y)
  }

  // The mouse is only good to a few units, so it points just inside the square of (1200, 722).
  expect caption(tab) == "{five_percent} You’ve searched 97% of it."
  open = tab.attribute(css(".open"), "d") else ""
  expect open.split('M').list().size - 1 == 3 and open.contains("M1189 725a")
  expect strip_at(tab, 1204.0, 722.0) == ["Might suit the Starlit Fuddle"]

  for id in [0, 35] {
    name_it(tab, id)
    expect tab.texts(css(".reading li"))[3..] == ["Already searched"]
    tab.click("Walk on")
  }

  expect caption(tab) == "{five_percent} You’ve searched 99% of it."
  expect strip_at(tab, 1204.0, 722.0) == ["Already searched"]

  name_it(tab, 55)
  tab.click("Walk on")
  finished = "{five_percent} You’ve searched it all, and named every one."
  expect caption(tab) == finished
  tab.reload()
  expect caption(tab) == finished
  set_out_for(tab, 1)
  expect hatched(tab) == [] and tab.count(css(".raked")) == 0
  set_out_for(tab, 70)
  expect caption(tab) == finished
}
