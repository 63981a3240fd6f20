// The smaller drawings have to show what the words beside them say.
import test_tabs { css }
import ./helpers { mushroom, open_forest, places_of, view_of }
import ./rules/forest { Forest }
import ./rules/look { Color }
import ./rules/trees { TreeKind }

with test_tabs

test "each tree is drawn as its own kind, in the forest and on the map" {
  tab = open_forest()
  for kind in TreeKind.all {
    trees = Forest(70).land.trees.filter(tree => tree.kind == kind)
    expect places_of(tab, ".chart .tree-{kind.name}", picture: ".chart")
      == trees.map(tree => tree.place)
    for part in ["litter", "trunk", "crown"] {
      stencil = "use[href^='#{part}-{kind.name}']"
      at_their_places =
        trees.map(tree => "{stencil}[transform^='translate({tree.place.x} {tree.place.y})']")
      expect tab.count(css(at_their_places.join(", "))) == trees.size
    }
  }
}

test "each tree's fallen leaves spread as far as its roots reach" {
  tab = open_forest()
  scale = view_of(tab).2
  trees = Forest(70).land.trees
  carpets = tab.bounding_boxes(css(".litter use"))
  expect carpets.size == trees.size
  for i, tree in trees {
    // A leaf at the edge may stick out a little.
    for spread in [carpets[i].width, carpets[i].height] {
      expect 0.99 < spread / scale / (2.0 * F64(tree.reach)) < 1.06
    }
  }
}

test "each mushroom in the forest is drawn with its own family's cap" {
  in_sight = Forest(70).in_season_on(1).filter(one => not one.is_shy)
  tab = open_forest()
  for color in Color.all {
    expect places_of(tab, ".mushroom:has(use[href='#tuft-{color.name}']) .soil")
      == in_sight.filter(one => one.species.look.top.color == color).map(one => one.place)
    expect tab.count(css(".world:has(#tuft-{color.name} .color-{color.name})")) == 1
  }
}

test "a saying shows its companion, and a kind's page shows it and its double" {
  tab = open_forest()
  expect tab.texts(css(".habits li:has(.color-scarlet):has(.tint-cream .texture-gills) small"))
    == ["Same dampness as the Hermit’s Nodkin"]

  tab.click("Kinds 0/12")
  tab.click(css(".kinds button:has(.color-scarlet):has(.texture-teeth)"))
  expect tab.texts(css("dialog h2")) == ["Bashful Nodkin"]
  expect tab.count(css(".plate:has(.color-scarlet):has(.texture-teeth)")) == 1
  expect tab.count(css(".double:has(.texture-gills)")) == 1
}

test "each answer in the key is sketched" {
  tab = open_forest()
  tab.click(mushroom(129))
  expect tab.texts(css(".lead:has(.shape-tall):has(.shape-flat):has(.shape-pointed)"))
    == ["Tall, flat or pointed"]
  tab.click("Rounded")
  expect tab.texts(css(".lead:has(.marks-spotted):has(.marks-streaked)")) == ["Spotted or streaked"]
  tab.click("Plain")
  expect tab.texts(css(".lead:has(.texture-ripples)")) == ["Ripples"]
}

test "the map's legend has each kind of tree in its own color, the purple and the hatching" {
  tab = open_forest()
  expect tab.texts(css(".legend li"))
    == ["birch", "beech", "maple", "oak", "pine", "might grow here", "crossed off"]
  for kind in TreeKind.all {
    expect tab.texts(css(".legend li:has(.tree-{kind.name})")) == ["{kind.name}"]
  }

  expect tab.texts(css(".legend li:has(.swatch)")) == ["might grow here"]
  expect tab.texts(css(".legend li:has([fill='url(#hatching)'])")) == ["crossed off"]
}
