import test_tabs { BrowserTab, css }
import ./helpers { as_finds, click_at, journal_of, name_it, open_forest, places_of, view_of }
import ./rules/finds { Entry, read_sightings }
import ./rules/forest { Forest }
import ./rules/place { Place }
import ./rules/shading { likely_squares }

with test_tabs

fn beliefs(tab: BrowserTab) -> List<Text> { tab.texts(css(".habits b")) }

test "an empty notebook has four sayings, no pins and no shading" {
  tab = open_forest()
  expect beliefs(tab)
    == ["Under which tree?", "On which slopes?", "In how damp a place?", "How long after rain?"]
  expect tab.texts(css(".habits small")) == [
    "Same tree as the Tinker’s Mizzle", "Same slopes as the Miller’s Quibble",
    "Same dampness as the Hermit’s Nodkin", "Same days as the Badger’s Snickle",
  ]
  expect tab.count(css(".pin")) == 0 and tab.count(css(".shading")) == 0
}

test "each find is pinned where it grew, and only a companion adds to the hunch" {
  tab = open_forest()

  // This is the double of a companion, and so tells nothing of the rarest.
  name_it(tab, 129)
  tab.press("escape")
  expect tab.count(css(".shading")) == 0

  name_it(tab, 94)
  tab.press("escape")
  expect beliefs(tab)
    == ["Under pine", "On which slopes?", "In how damp a place?", "How long after rain?"]
  expect tab.count(css(".shading")) == 1

  // A pin's stalk is 60 high.
  expect places_of(tab, ".pin .stalk", picture: ".chart")
    == [Place { x: 823, y: 768 }, Place { x: 1084, y: 788 }]
}

test "the last mushroom in the forest is written down and pinned, along with all the others" {
  set_time_limit(120s)
  forest = Forest(70)
  others = forest.mushrooms.filter(one => one.id != 129)
  finds = as_finds(others, forest)
  tab = open_forest(journal: journal_of(6, finds))
  name_it(tab, 129)
  expect tab.texts(css("hgroup .eyebrow")) == ["Find {forest.mushrooms.size} · day 6"]

  tab.reload()
  everyone = others + [forest.mushrooms[129]]
  expect places_of(tab, ".pin .stalk", picture: ".chart")
    == everyone.map(one => Place { x: one.place.x, y: one.place.y - 30 })
}

test "a click on the map walks there, and the map's frame follows" {
  tab = open_forest()
  click_at(tab, css(".chart"), 2200.0, 1300.0)
  expect view_of(tab).0.is_near(2200.0, 10.0) and view_of(tab).1.is_near(1300.0, 10.0)
  expect places_of(tab, ".viewfinder", picture: ".chart")[0]
    .is_within(15, Place { x: 2200, y: 1300 })
}

// Number 118 grows where maple and pine roots meet. Day 3 is in both the middle and the late
// season.
test "a find that could be read two ways leaves both open, until another settles it" {
  tab = open_forest(journal: journal_of(4, [(118, 1), (49, 3)]))
  expect beliefs(tab)[0] == "Under maple or pine"
  expect beliefs(tab)[3] == "1–3 or 3–5 days after rain"
  expect not tab.has_text(css(".advice"), "You have all four clues.")

  tab.store(:local, "journal", journal_of(4, [
    (118, 1), (49, 3), (94, 1), (69, 4), (45, 1), (7, 4),
  ]))
  expect beliefs(tab) == ["Under pine", "On sunny slopes", "In dry ground", "3–5 days after rain"]
  expect tab.has_text(css(".advice"), "You have all four clues.")
}

// Each dab begins at its left edge, as in "M1189 725a36 36 …".
fn dabs(tab: BrowserTab, within: Str = ".map") -> List<Place> {
  path = tab.attribute(css("{within} .wash"), "d") else panic("there's no shading")
  path.split('M').list()[1..].map(dab => {
    numbers = dab.cut('a').0.words().list().filter_map(word => word.to_float())
    Place.near(numbers[0] + 36.0, numbers[1])
  })
}

test "the shading covers all three of the rarest, and its caption says how much it covers" {
  tab = open_forest(journal: journal_of(4, [(94, 1), (45, 1), (7, 4)]))
  shaded = dabs(tab)
  for (x, y) in [(1200, 722), (1896, 1676), (2216, 1716)] {
    expect shaded.any(dab => dab.is_within(36, Place { x, y }))
  }

  // There are 2,400 squares, so 24 make one in a hundred. The caption rounds up.
  expect 4 * 24 < shaded.size <= 5 * 24
  expect tab.texts(css(".map figcaption"))
    == ["The Starlit Fuddle might grow in this 5% of the forest."]

  tab.click("Show all")
  tab.point_at(css(".world"), 1200.0, 722.0)
  expect tab.is_visible("Might suit the Starlit Fuddle")
  tab.point_at(css(".world"), 1096.0, 930.0)
  expect not tab.is_visible("Might suit the Starlit Fuddle")
}

test "each map has a dab on the squares that the rules pick for its own kind, and on no others" {
  forest = Forest(70)
  written = [(94, 1), (45, 1), (129, 1)]
  seen = read_sightings(forest, written.map(((mushroom, day)) => Entry { mushroom, day }))
  tab = open_forest(journal: journal_of(1, written))
  var drawn: List<List<Place>> = [dabs(tab)]
  tab.click("Kinds 3/12")
  tab.click("Poacher’s Mizzle")
  drawn.push(dabs(tab, within: "dialog"))

  for i, kind in [forest.rarest, forest.mushrooms[129].species] {
    var middles = List<Place>()
    for (column, row) in likely_squares(kind, forest, seen) {
      middles.push(Place { x: 50 * column + 25, y: 50 * row + 25 })
    }

    expect drawn[i] == middles
  }
}
