// Steps and readings that the page tests share.
import test_tabs { BrowserTab, css, open_blank_tab, wait }
import ./rules/place { Place }

// With reduced motion the camera doesn't glide, so a test needn't wait for it.
pub fn open_forest(journal: Str? = none) -> BrowserTab {
  tab = open_blank_tab()
  tab.resize(1280, 800)
  tab.set_reduced_motion(true)
  tab.store(:local, "journal", journal)
  tab.visit("/")
  wait(100ms)
  tab
}

// The point of the forest that's drawn in the middle of the window onto it, and the pixels to a
// unit.
pub fn view_of(tab: BrowserTab) -> (F64, F64, F64) {
  (frame, world) = (tab.bounding_box(css("#woods")), tab.bounding_box(css(".world")))
  scale = world.width / 3000.0
  (
    (frame.x + frame.width / 2.0 - world.x) / scale,
    (frame.y + frame.height / 2.0 - world.y) / scale,
    scale,
  )
}

// The places in the forest at which the middles of these elements are drawn.
pub fn places_of(tab: BrowserTab, selector: Str, picture: Str = ".world") -> List<Place> {
  world = tab.bounding_box(css(picture))
  scale = world.width / 3000.0
  tab.bounding_boxes(css(selector)).map(box => {
    Place.near(
      (box.x + box.width / 2.0 - world.x) / scale,
      (box.y + box.height / 2.0 - world.y) / scale,
    )
  })
}

pub fn mushroom(id: Int) -> Text { css(".mushroom[data-id='{id}']") }
