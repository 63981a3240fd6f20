// Where the walker is looking.
import extra/gestures { Motion }
import ../rules/camera { Camera, Frame, closest, kneeling_zoom }
import ../rules/place { Place }
import ./walk

pub var frame = Frame {}

// The camera glides from where it is to where it's been sent.
var position = Camera { x: 1500.0, y: 1000.0 }
var destination = Camera { x: 1500.0, y: 1000.0 }

// Where she was looking before she knelt at a mushroom.
var left_behind: Camera? = none

// The ground that she has clicked or tapped, until she moves on or it goes out of view.
var clicked: Place? = none

// The ground that the mouse was last over. It's only read, and has no say in where she goes.
var hovered: Place? = none

// She can walk right to the forest's edge, though the picture stops there.
live aim = @destination.aimed(@frame)

pub live camera = @position.fitted(@frame)
pub live goal = @destination.fitted(@frame)
pub live extent = @camera.extent(@frame)
pub live goal_extent = @goal.extent(@frame)
pub live is_kneeling = @goal.is_kneeling()

// Where she has walked to, wherever she may be pointing.
pub live footing = @aim.middle()

// Where the ring is drawn, and so where she'll kneel or search.
pub live ring = @clicked else @footing

// The place whose ground the strip reads, and whose roots are drawn.
pub live reading_place = @hovered else @ring

pub fn resize(width: F64, height: F64) {
  @frame = Frame { width: max(width, 1.0), height: max(height, 1.0) }
}

pub fn hover(event: PointerEvent) { @hovered = ground_under(event) }

pub fn put_ring(event: PointerEvent) {
  @clicked = ground_under(event)
  @hovered = none
}

fn ground_under(event: PointerEvent) -> Place {
  (east, south) = @camera.under(@frame, event.x, event.y)
  Place.near(east, south)
}

// A drag or a pinch moves the forest at once, and takes over from any glide.
pub fn follow(motion: Motion) {
  dragged = @camera.dragged(@frame, motion.dx, motion.dy)
  @position = dragged.zoomed(@frame, motion.scale, motion.x, motion.y)
  @destination = @position
  if @clicked is some(place) and not @extent.holds(place) { @clicked = none }
  if @hovered is some(place) and not @extent.holds(place) { @hovered = none }
}

// The arrow keys, plus and minus add to a glide that's under way, unless she's at a mushroom.
pub fn steer(event: KeyEvent) {
  if @left_behind is not none { return }

  // None of the buttons over the forest has a use for these keys, so they count as its own.
  motion = gestures.key(KeyEvent { ..event, target_is_self: true }, @frame.width, @frame.height)
    else return
  event.prevent_default()
  scale = @aim.scale(@frame)
  glide_to(Camera {
    x: @aim.x - motion.dx / scale,
    y: @aim.y - motion.dy / scale,
    zoom: @aim.zoom * motion.scale,
  })
}

pub fn zoom_by(factor: F64) { glide_to(Camera { ..@aim, zoom: @aim.zoom * factor }) }

pub fn kneel_or_stand() {
  go_to_ring(if @is_kneeling { 1.0 } else { kneeling_zoom })
}

pub fn kneel_at_ring() {
  go_to_ring(if @is_kneeling { @goal.zoom } else { kneeling_zoom })
}

fn go_to_ring(zoom: F64) { glide_to(Camera { x: F64(@ring.x), y: F64(@ring.y), zoom }) }

pub fn walk_to(place: Place) {
  glide_to(Camera { ..@goal, x: F64(place.x), y: F64(place.y) })
}

pub fn close_in_on(place: Place) {
  @left_behind = @aim
  glide_to(Camera { x: F64(place.x), y: F64(place.y), zoom: closest })
}

pub fn draw_back() {
  if @left_behind.take() is some(before) { glide_to(before) }
}

pub fn keeps_still() -> Bool { Window.matches_media("(prefers-reduced-motion: reduce)") }

fn glide_to(camera_goal: Camera) {
  @destination = camera_goal.aimed(@frame)
  @clicked = none
  @hovered = none
  if keeps_still() { @position = @destination }
}

task glide {
  run while @position != @destination

  var last_frame = await Window.next_frame()
  loop {
    now = await Window.next_frame()
    @position = @position.toward(@destination, 1.0 - ((last_frame - now) / 110.0).exp())
    last_frame = now
  }
}

task arrive {
  restart on walk.number

  place = walk.finds.last()?.mushroom.place else walk.forest.trailhead(walk.day)
  @destination = Camera { x: F64(place.x), y: F64(place.y) }
  @position = @destination
  @left_behind = none
  @clicked = none
  @hovered = none
}
