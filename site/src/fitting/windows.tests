// The windows that the page has to fit, and what it means to fit one.
import random
import test_tabs { BoundingBox, BrowserTab, css }

// A width and a height.
pub type WindowSize = (Int, Int)

pub const laptop = (1280, 800)
pub const short_laptop = (1280, 500)
pub const laptop_at_300_percent = (427, 267)
pub const laptop_at_400_percent = (320, 200)

pub const smallest_phone = (320, 454)
pub const small_phone = (320, 568)
pub const phone = (360, 700)
pub const wide_phone = (390, 664)

pub const narrowest_sideways_phone = (568, 320)
pub const lowest_sideways_phone = (640, 280)
pub const sideways_phone = (667, 375)
pub const wide_sideways_phone = (844, 390)

pub const phones_to_laptops: List<WindowSize> = [
  smallest_phone, small_phone, (375, 553), wide_phone, (412, 780), (768, 1024),
  narrowest_sideways_phone, lowest_sideways_phone, (667, 331), wide_sideways_phone, (810, 500),
  laptop,
]

pub const zoomed_far_in: List<WindowSize> = [
  laptop_at_300_percent,
  laptop_at_400_percent,
  (480, 270),
  (512, 270),
]

pub const too_small_to_share: List<WindowSize> = zoomed_far_in + [(320, 447), (1280, 200)]

// Where each layout has the least room one way or the other.
pub const corners: List<WindowSize> = [
  (320, 200), (320, 447), (320, 448), (559, 448), (560, 447), (560, 280), (640, 240), (801, 240),
  (801, 481), (1920, 200),
]

// Most of these are small.
pub fn drawn_at_random() -> List<WindowSize> {
  var rng = random.new(5)
  List.filled_by(
    10,
    _ => (320 + rng.below(1 + rng.below(900)), 200 + rng.below(1 + rng.below(600))),
  )
}

pub fn is_inside(inner: BoundingBox, outer: BoundingBox) -> Bool {
  inner.x >= outer.x
    and inner.y >= outer.y
    and inner.x + inner.width <= outer.x + outer.width
    and inner.y + inner.height <= outer.y + outer.height
}

pub fn is_in_window(box: BoundingBox, width: Int, height: Int) -> Bool {
  is_inside(box, BoundingBox { x: 0.0, y: 0.0, width: F64(width), height: F64(height) })
}

// She may have to scroll down to them, but none is cut off or covers another.
pub fn expect_stage_is_legible(tab: BrowserTab) {
  stage = tab.bounding_box(css(".stage"))
  parts = tab.bounding_boxes(css(".stage .plaque, .stage .tip, .specimen .figure"))
  for part in parts {
    expect is_inside(part, stage) and parts.count(other => other.overlaps(part)) == 1
  }

  expect not tab.overflows_horizontally(css("html, aside, .stage .plaque"))
}

pub fn expect_whole_mushroom(tab: BrowserTab, width: Int, height: Int) {
  figure = tab.bounding_box(css(".specimen .figure"))
  expect is_in_window(figure, width, height)
  expect figure.height > 75.0
  expect_stage_is_legible(tab)
}
