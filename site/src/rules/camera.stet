// Which part of the forest is on the screen.
import ./place { Place, forest_height, forest_width }

// The size of the window onto the forest, in pixels.
pub data Frame { width: F64 = 900.0, height: F64 = 800.0 }

// It looks at (x, y). A zoom of 1 is the walker standing up.
pub data Camera { x: F64, y: F64, zoom: F64 = 1.0 }

pub const closest = 5.0
pub const kneeling_zoom = 2.2

// From here on she's low enough to see under the leaves.
const shallowest_kneel = 1.8

// Pixels to a unit of the forest when she's standing. A small screen draws things smaller.
fn Frame.scale(self) -> F64 { ((@width * @height).sqrt() / 860.0).clamp(0.72, 1.4) }

// The zoom at which the whole forest only just fits in the frame.
pub fn Frame.farthest(self) -> F64 {
  min(@width / F64(forest_width), @height / F64(forest_height)) / @scale()
}

pub fn Camera.scale(self, frame: Frame) -> F64 { @zoom * frame.scale() }

pub fn Camera.is_kneeling(self) -> Bool { @zoom >= shallowest_kneel }

pub fn Camera.middle(self) -> Place { Place.near(@x, @y) }

// A rectangle of the forest.
pub data Extent { left: F64, top: F64, width: F64, height: F64 }

pub fn Extent.holds(self, place: Place, margin: F64 = 0.0) -> Bool {
  -margin <= F64(place.x) - @left <= @width + margin
    and -margin <= F64(place.y) - @top <= @height + margin
}

pub fn Camera.extent(self, frame: Frame) -> Extent {
  (width, height) = (frame.width / @scale(frame), frame.height / @scale(frame))
  Extent { left: @x - width / 2.0, top: @y - height / 2.0, width, height }
}

// The point of the forest that's drawn at a pixel of the frame.
pub fn Camera.under(self, frame: Frame, x: F64, y: F64) -> (F64, F64) {
  seen = @extent(frame)
  (seen.left + x / @scale(frame), seen.top + y / @scale(frame))
}

// The nearest camera that hasn't strayed past the forest's edge.
pub fn Camera.fitted(self, frame: Frame) -> Camera {
  zoom = max(min(@zoom, closest), frame.farthest())
  seen = Camera { ..self, zoom }.extent(frame)
  Camera {
    x: confined(@x, seen.width, F64(forest_width)),
    y: confined(@y, seen.height, F64(forest_height)),
    zoom,
  }
}

// The nearest camera that looks at a point of the forest, with a zoom that the frame allows. It has
// to be fitted before it's drawn, which leaves a point near the edge off the middle of the frame.
pub fn Camera.aimed(self, frame: Frame) -> Camera {
  Camera {
    x: @x.clamp(0.0, F64(forest_width)),
    y: @y.clamp(0.0, F64(forest_height)),
    zoom: @fitted(frame).zoom,
  }
}

// Each way, the forest either covers the frame or is in the middle of it.
fn confined(middle: F64, seen: F64, whole: F64) -> F64 {
  if seen >= whole { whole / 2.0 } else { max(min(middle, whole - seen / 2.0), seen / 2.0) }
}

// Drags the forest by this many pixels.
pub fn Camera.dragged(self, frame: Frame, across: F64, down: F64) -> Camera {
  Camera { ..self, x: @x - across / @scale(frame), y: @y - down / @scale(frame) }.fitted(frame)
}

// Zooms by `factor`, and keeps what's at the pixel (x, y) there.
pub fn Camera.zoomed(self, frame: Frame, factor: F64, x: F64, y: F64) -> Camera {
  next = Camera { ..self, zoom: Camera { ..self, zoom: @zoom * factor }.fitted(frame).zoom }
  (before, after) = (@under(frame, x, y), next.under(frame, x, y))
  Camera { ..next, x: @x + before.0 - after.0, y: @y + before.1 - after.1 }.fitted(frame)
}

// Goes `share` of the way to the goal, or all the way once the rest is too small to see.
pub fn Camera.toward(self, goal: Camera, share: F64) -> Camera {
  if (goal.x - @x).hypot(goal.y - @y) < 0.5 and (goal.zoom / @zoom).is_near(1.0, 0.004) {
    return goal
  }

  Camera {
    x: @x + (goal.x - @x) * share,
    y: @y + (goal.y - @y) * share,
    zoom: 1.0 / (1.0 / @zoom + (1.0 / goal.zoom - 1.0 / @zoom) * share),
  }
}
