// Takes the pictures that test/by_eye.py looks at.
import test_tabs { BrowserTab, css }
import ./helpers { journal_of, mushroom, open_forest }
import ./rules/forest { Forest, ForestNumber }
import ./rules/look { Feature }

fn where_is(tab: BrowserTab, part: Str) -> Text {
  box = tab.bounding_box(css(".specimen {part}"))
  "{box.x} {box.y} {box.width} {box.height}"
}

// Photographs these mushrooms in the close-up, upright and turned over. Each line of the answer has
// the pictures' name, the traits by which the key knows it, and where its three parts are.
fn pose(number: ForestNumber, ids: [Int]) -> List<Text> {
  forest = Forest(number)
  tab = open_forest(journal: journal_of(1, [], forest: number))
  tab.click("Kneel")
  var lines = List<Text>()
  for id in ids {
    (sitter, name) = (forest.mushrooms[id], "pose-{number}-{id}")
    day = if forest.is_up(sitter, 1) { 1 } else { 4 }
    tab.store(:local, "journal", journal_of(day, [], forest: number))
    tab.press_in(mushroom(id), "enter")
    tab.screenshot("{name}-upright")
    (cap, stem) = (where_is(tab, ".cap"), where_is(tab, ".stem"))

    tab.click("Turn it over")
    tab.screenshot("{name}-tilted")
    traits = Feature.all.map(one => "{one.name}={sitter.species.look.trait_of(one).word()}")
    lines.push([name, traits.join(" "), cap, stem, where_is(tab, ".underside")].join(","))
    tab.click("Step back")
  }

  lines
}
