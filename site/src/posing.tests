// Takes the pictures that the scripts in test/ look at, and the steps that they time.
import test_tabs { BoundingBox, BrowserTab, css, wait }
import ./helpers {
  answer_question, as_finds, click_ground, day_to_find, is_drawn, journal_of, mushroom, open_forest,
  report, ring, walk_to, words_of,
}
import ./rules/forest { Forest, ForestNumber }
import ./rules/look { Feature }

fn in_pixels(box: BoundingBox, pixel_ratio: F64) -> Text {
  [box.x, box.y, box.width, box.height].map(length => "{length * pixel_ratio}").join(" ")
}

fn where_is(tab: BrowserTab, part: Str) -> Text {
  in_pixels(tab.bounding_box(css(".specimen {part}")), 1.0)
}

// Photographs these mushrooms in the close-up, upright and turned over. Each line of the answer has
// the pictures' name, the traits by which the key knows it, and where its three parts are.
fn pose(number: ForestNumber, ids: [Int]) -> List<Text> {
  forest = Forest(number)
  tab = open_forest(journal: journal_of(1, [], forest: number))
  tab.click("Kneel")
  var lines = List<Text>()
  for id in ids {
    (sitter, name) = (forest.mushrooms[id], "pose-{number}-{id}")
    day = day_to_find(sitter, forest)
    tab.store(:local, "journal", journal_of(day, [], forest: number))
    tab.press_in(mushroom(id), "enter")
    tab.screenshot("{name}-upright")
    (cap, stem) = (where_is(tab, ".cap"), where_is(tab, ".stem"))

    tab.click("Turn it over")
    tab.screenshot("{name}-tilted")
    traits = Feature.all.map(one => "{one.name}={sitter.species.look.trait_of(one).word()}")
    lines.push([name, traits.join(" "), cap, stem, where_is(tab, ".underside")].join(","))
    tab.click("Step back")
  }

  lines
}

// Takes each forest's mushroom through the key, and photographs any question that has a new word in
// its answers. Each line has the picture's name, a word, and where the sketch in its place is.
fn pose_answers(sitters: [(ForestNumber, Int)]) -> List<Text> {
  pixel_ratio = 4.0
  tab = open_forest()
  tab.resize(568, 320, pixel_ratio: pixel_ratio)
  var lines = List<Text>(), photographed = Set<Text>()
  for (number, id) in sitters {
    tab.store(:local, "journal", journal_of(1, [], forest: number))
    tab.press_in(mushroom(id), "enter")
    while tab.count(css(".lead")) > 0 {
      if tab.count(css(".lead:disabled")) > 0 { tab.click("Turn it over") }
      words = tab.texts(css(".lead")).flat_map(answer => words_of(answer))
      if words.any(word => not photographed.has(word)) {
        name = "answers-{words.join("-")}"
        tab.screenshot(name)
        sketches = tab.bounding_boxes(css(".lead svg"))
        expect sketches.size == words.size
        for i, word in words {
          lines.push("{name},{word},{in_pixels(sketches[i], pixel_ratio)}")
          photographed.add(word)
        }
      }

      answer_question(tab, word => is_drawn(tab, word))
    }

    tab.click("Step back")
  }

  lines
}

// Photographs the first view. Each line has the kind of one of these trees, then where the foot of
// its trunk is and how far its roots reach.
fn pose_trees(ids: [Int]) -> List<Text> {
  pixel_ratio = 3.0
  tab = open_forest()
  tab.resize(1280, 800, pixel_ratio: pixel_ratio)
  wait(1s)
  tab.screenshot("trees")
  world = tab.bounding_box(css(".world"))
  scale = world.width / 3000.0
  Forest(70).land.trees.filter(tree => ids.has(tree.id)).map(tree => {
    (x, y) = (world.x + F64(tree.place.x) * scale, world.y + F64(tree.place.y) * scale)
    "{tree.kind.name},{x * pixel_ratio} {y * pixel_ratio} {F64(tree.reach) * scale * pixel_ratio}"
  })
}

// Photographs the map with the four clues and three searches, in a wide window and on a phone. Each
// line has the picture's name, and where the map is.
fn pose_map() -> List<Text> {
  searches = [(1975, 1675, 3), (2175, 1675, 3), (2675, 225, 3)]
  tab = open_forest(journal: journal_of(4, [(94, 1), (45, 1), (7, 3), (69, 3)], searches: searches))
  [(1280, 800), (360, 700)].map(((width, height)) => {
    tab.resize(width, height)
    wait(1s)
    tab.screenshot("map-{width}")
    "map-{width},{in_pixels(tab.bounding_box(css(".chart")), 1.0)}"
  })
}

// Photographs a mushroom and then its stalk while she stands, in a wide window and on a phone. Each
// line has the picture's name, where its foot is, and the pixels to a unit.
fn pose_picking(id: Int, day: Int) -> List<Text> {
  place = Forest(70).mushrooms[id].place
  tab = open_forest(journal: journal_of(day, [(id, day)]))
  var lines = List<Text>()
  for (width, height) in [(1280, 800), (360, 700)] {
    tab.resize(width, height)
    for is_picked in [false, true] {
      pickings = [(id, day)].filter(_ => is_picked)
      tab.store(:local, "journal", journal_of(day, [(id, day)], pickings: pickings))
      wait(1s)
      name = "{if is_picked { "stalk" } else { "mushroom" }}-{id}-{width}"
      tab.screenshot(name)
      world = tab.bounding_box(css(".world"))
      scale = world.width / 3000.0
      lines.push("{name},{world.x + F64(place.x) * scale} {world.y + F64(place.y) * scale},{scale}")
    }
  }

  lines
}

// Photographs the ring on the crown of each of these trees, while she stands and with the whole
// forest shown. Each line has the picture's name, and where the ring is.
fn pose_ring(ids: [Int]) -> List<Text> {
  tab = open_forest()
  var lines = List<Text>()
  for height in ["standing", "far"] {
    if height == "far" { tab.click("Show all") }
    for tree in Forest(70).land.trees.filter(tree => ids.has(tree.id)) {
      click_ground(tab, F64(tree.place.x), F64(tree.place.y) - 110.0)
      wait(1s)
      name = "ring-{tree.kind.name}-{height}"
      tab.screenshot(name)
      lines.push("{name},{in_pixels(tab.bounding_box(ring()), 1.0)}")
    }
  }

  lines
}

// With every mushroom named and picked, and this many searches saved, she walks to ten places, and
// searches at some of them. Each line is what she's told.
fn search_again(saved: Size, more: Size) -> List<Text> {
  forest = Forest(70)
  finds = as_finds(forest.mushrooms, forest)
  searches =
    List.filled_by(saved, i => (i * 7 % 60 * 50, i / 8 % 40 * 50, 1 + i % 7 + i / 2000 * 7))
  tab = open_forest(journal: journal_of(8, finds, searches: searches, pickings: finds))
  var lines = List<Text>()
  for i in 0..10 {
    walk_to(tab, 300 + 250 * i, 900)
    if i < more { tab.press_in("Search here", "enter") }
    lines += report(tab)
  }

  lines
}
