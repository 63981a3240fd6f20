// Steps and readings that the page tests share.
import test_tabs { BrowserTab, css, open_blank_tab, wait }
import ./rules/place { Place }

// With reduced motion the camera doesn't glide, so a test needn't wait for it.
pub fn open_forest(journal: Str? = none) -> BrowserTab {
  tab = open_blank_tab()
  tab.resize(1280, 800)
  tab.set_reduced_motion(true)
  tab.store(:local, "journal", journal)
  tab.visit("/")
  wait(100ms)
  tab
}

// A saved journal for the first forest, whose finds are each a mushroom's number and a day.
pub fn journal_of(day: Int, finds: [(Int, Int)]) -> Text {
  entries = finds.map(((id, found_on)) => "\{\"mushroom\": {id}, \"day\": {found_on}}")
  "\{\"day\": {day}, \"entries\": [{entries.join(", ")}]}"
}

// The point of the forest that's drawn in the middle of the window onto it, and the pixels to a
// unit.
pub fn view_of(tab: BrowserTab) -> (F64, F64, F64) {
  (frame, world) = (tab.bounding_box(css("#woods")), tab.bounding_box(css(".world")))
  scale = world.width / 3000.0
  (
    (frame.x + frame.width / 2.0 - world.x) / scale,
    (frame.y + frame.height / 2.0 - world.y) / scale,
    scale,
  )
}

// The places in the forest at which the middles of these elements are drawn.
pub fn places_of(tab: BrowserTab, selector: Str, picture: Str = ".world") -> List<Place> {
  world = tab.bounding_box(css(picture))
  scale = world.width / 3000.0
  tab.bounding_boxes(css(selector)).map(box => {
    Place.near(
      (box.x + box.width / 2.0 - world.x) / scale,
      (box.y + box.height / 2.0 - world.y) / scale,
    )
  })
}

pub fn mushroom(id: Int) -> Text { css(".mushroom[data-id='{id}']") }

// Whether the close-up's drawing has the trait that this word names.
fn is_drawn(tab: BrowserTab, word: Str) -> Bool {
  if word == "ringed" or word == "bare" {
    return (tab.count(css(".specimen .ring")) == 1) == (word == "ringed")
  }

  tab.count(css(".specimen .figure [class*='-{word}']")) > 0
}

// Answers the key as a careful person would, going only by the drawing.
pub fn work_through_key(tab: BrowserTab) {
  while tab.count(css(".lead")) > 0 {
    if tab.count(css(".lead:disabled")) > 0 { tab.click("Turn it over") }
    fitting = tab.texts(css(".lead")).filter(answer => {
      answer.lower_ascii()
        .replace(",", "")
        .words()
        .list()
        .any(word => word != "or" and is_drawn(tab, word))
    })

    expect fitting.size == 1
    tab.click(fitting[0])
  }
}

pub fn name_it(tab: BrowserTab, id: Int) {
  tab.press_in(mushroom(id), "enter")
  work_through_key(tab)
  tab.click("Write it in the notebook")
}
