// Steps and readings that the page tests share.
import json
import test_tabs { BrowserTab, css, open_blank_tab, wait }
import ./rules/forest { Forest, Mushroom }
import ./rules/journal { Journal }
import ./rules/place { Place }
import ./rules/search { Search }
import ./rules/squares { square_of }

// With reduced motion the camera doesn't glide, so a test needn't wait for it.
pub fn open_forest(journal: Str? = none) -> BrowserTab {
  tab = open_blank_tab()
  tab.resize(1280, 800)
  tab.set_reduced_motion(true)
  tab.store(:local, "journal", journal)
  tab.visit("/")
  wait(100ms)
  tab
}

// A saved journal, whose finds are each a mushroom's number and a day. Without `forest` it names
// none, and so is for the first. A search is a place's two numbers and a day, and a picking is
// written like a find.
pub fn journal_of(
  day: Int,
  finds: [(Int, Int)],
  forest: Int? = none,
  searches: [(Int, Int, Int)] = [],
  pickings: [(Int, Int)] = [],
) -> Text {
  made = searches.map(((x, y, on)) => "\{\"column\": {x / 50}, \"row\": {y / 50}, \"day\": {on}}")
  searched = if made.is_empty() { "" } else { ", \"searches\": [{made.join(", ")}]" }
  named = forest.map(number => "\"forest\": {number}, ") else ""
  picked = if pickings.is_empty() { "" } else { ", \"pickings\": {entries_of(pickings)}" }
  "\{{named}\"day\": {day}, \"entries\": {entries_of(finds)}{searched}{picked}}"
}

// A saved find only counts on a day in its season. In every forest, days 1 and 4 are that many days
// after rain, so each season includes one of them.
pub fn day_to_find(wanted: Mushroom, forest: Forest) -> Int {
  if forest.is_in_season(wanted, 1) { 1 } else { 4 }
}

// The finds of someone who has named all of these by day 4.
pub fn as_finds(named: [Mushroom], forest: Forest) -> List<(Int, Int)> {
  named.map(one => (one.id, day_to_find(one, forest)))
}

// No search in the first forest has more to say than one at (1675, 525) has with this journal.
pub fn wordiest_journal() -> Text {
  forest = Forest(70)
  finds = as_finds(forest.mushrooms, forest)
  search = Search { column: 33, row: 10, day: 4 }
  here = finds.filter(((id, _)) => search.covers(square_of(forest.mushrooms[id].place)))
  one_of_each = Map.of(here, find => (forest.mushrooms[find.0].species.name, find)).values()
  journal_of(4, finds, pickings: one_of_each)
}

fn entries_of(finds: [(Int, Int)]) -> Text {
  entries = finds.map(((id, day)) => "\{\"mushroom\": {id}, \"day\": {day}}")
  "[{entries.join(", ")}]"
}

// The point of the forest that's drawn in the middle of the window onto it, and the pixels to a
// unit.
pub fn view_of(tab: BrowserTab) -> (F64, F64, F64) {
  (frame, world) = (tab.bounding_box(css("#woods")), tab.bounding_box(css(".world")))
  scale = world.width / 3000.0
  (
    (frame.x + frame.width / 2.0 - world.x) / scale,
    (frame.y + frame.height / 2.0 - world.y) / scale,
    scale,
  )
}

// The places in the forest at which the middles of these elements are drawn.
pub fn places_of(tab: BrowserTab, selector: Str, picture: Str = ".world") -> List<Place> {
  world = tab.bounding_box(css(picture))
  scale = world.width / 3000.0
  tab.bounding_boxes(css(selector)).map(box => {
    Place.near(
      (box.x + box.width / 2.0 - world.x) / scale,
      (box.y + box.height / 2.0 - world.y) / scale,
    )
  })
}

pub fn ring() -> Text { css("#ring .line") }

// The point of the forest that the ring is on.
pub fn ring_place(tab: BrowserTab) -> (F64, F64) {
  [x, y] = ["cx", "cy"].filter_map(name => tab.attribute(ring(), name)?.to_float())
    else panic("the ring has no place")
  (x, y)
}

pub fn mushroom(id: Int) -> Text { css(".mushroom[data-id='{id}']") }

pub fn stalk(id: Int) -> Text { css(".cut-stalk[data-id='{id}']") }

// Whether the close-up's drawing is labeled with the trait that this word names.
pub fn is_drawn(tab: BrowserTab, word: Str) -> Bool {
  if word == "ringed" or word == "bare" {
    return (tab.count(css(".specimen .ring")) == 1) == (word == "ringed")
  }

  tab.count(css(".specimen .figure [class*='-{word}']")) > 0
}

// The words with which a person could answer each question. It's written out here, and not taken
// from the rules, so that a question can't drift away from its answers.
fn words_that_answer(question: Str) -> Text {
  match question {
    "What shape is the cap?" => "rounded pointed flat tall"
    "How is the cap marked?" => "plain spotted banded streaked"
    "Is there a ring on the stem?" => "bare ringed"
    "What is the foot of the stem like?" => "slender swollen"
    "What color is the cap?" => "scarlet amber violet blue ivory brown"
    "What is under the cap?" => "gills pores teeth ripples"
    "What color is the underside?" => "cream pink sooty"
    else => panic("nobody knows how to answer “{question}”")
  }
}

// Gives "tall", "flat" and "pointed" for "Tall, flat or pointed".
pub fn words_of(answer: Str) -> List<Text> {
  plain = answer.lower_ascii().replace(",", "").replace(" or ", " ")
  plain.words().list().map(word => "{word}")
}

// Reads the question, and gives the one answer that has a word which `is_seen`.
pub fn answer_question(tab: BrowserTab, is_seen: fn(Str) -> Bool) {
  sensible = words_of(words_that_answer(tab.texts(css(".naming h2"))[0]))
  answers = tab.texts(css(".lead"))
  expect answers.all(answer => words_of(answer).all(word => sensible.has(word)))

  fitting = answers.filter(answer => words_of(answer).any(word => is_seen(word)))
  expect fitting.size == 1
  tab.click(fitting[0])
}

// Answers the key as a careful person would, going by the drawing's class names.
pub fn work_through_key(tab: BrowserTab) {
  while tab.count(css(".lead")) > 0 {
    if tab.count(css(".lead:disabled")) > 0 { tab.click("Turn it over") }
    answer_question(tab, word => is_drawn(tab, word))
  }
}

pub fn name_it(tab: BrowserTab, id: Int) {
  tab.press_in(mushroom(id), "enter")
  work_through_key(tab)
  tab.click("Write it in the notebook")
}

pub fn wait_days(tab: BrowserTab, days: Int) {
  for _ in 0..days { tab.press_in("Next day", "enter") }
}

pub fn set_out_for(tab: BrowserTab, number: Int) {
  tab.click("Another forest")
  tab.type("Forest number", "{number}")
  tab.click("Set out")
}

// In an SVG the point is in the picture's own units, which for a map are the forest's.
pub fn click_at(tab: BrowserTab, target: Str, x: F64, y: F64) {
  tab.point_at(target, x, y)
  tab.pointer_down()
  tab.pointer_up()
}

pub fn click_ground(tab: BrowserTab, x: F64, y: F64) { click_at(tab, css(".world"), x, y) }

// A click on the map is only good to a few units, so this aims for the middle of the place's
// square.
pub fn walk_to(tab: BrowserTab, x: Int, y: Int) {
  click_at(tab, css(".chart"), F64(x / 50 * 50 + 25), F64(y / 50 * 50 + 25))
}

pub fn search_at(tab: BrowserTab, x: Int, y: Int) {
  walk_to(tab, x, y)
  tab.press_in("Search here", "enter")
}

// The column, row and day of each search that's saved for the forest that she's in.
pub fn saved_searches(tab: BrowserTab) -> List<(Int, Int, Int)> {
  journal = json.try_decode<Journal>(tab.stored(:local, "journal") else "\{}")
    else panic("the journal can't be read")
  journal.open_notebook().searches.map(search => (search.column, search.row, Int(search.day)))
}

// What the last search turned up, read from where a screen reader would hear it.
pub fn report(tab: BrowserTab) -> List<Text> { tab.texts(css("[aria-live=polite] .report")) }

// The days after rain that the notebook gives: the rarest kind's while she's on her feet, and a
// find's own at its page.
pub fn season(tab: BrowserTab, within: Str = "aside") -> Text {
  [_, _, _, days] = tab.texts(css("{within} .habits b")) else panic("there should be four habits")
  days
}

// Reads a kind's page, and goes back to the map.
pub fn on_page_of<T>(tab: BrowserTab, kind: Str, reading: fn() -> T) -> T {
  tab.click(css("[role=tab]", showing: "Kinds"))
  tab.click(css(".kinds button", showing: kind))
  seen = reading()
  tab.press("escape")
  tab.click("Map")
  seen
}
