// The mushroom that the walker is kneeling at, and how far she has tilted its cap.
import ../rules/finds { Find }
import ../rules/forest { Mushroom }
import ../rules/place { Place }
import ./gaze
import ./keying
import ./walk

// At this tilt, enough of the underside shows to answer a question about it.
const revealing_tilt = 45.0

pub var mushroom: Mushroom? = none
pub var tilt = 0.0
pub var has_seen_underside = false

// The cap swings toward this after a press of the button.
var wanted_tilt = 0.0

pub live shows_underside = @tilt >= revealing_tilt
pub live is_turned_over = @wanted_tilt >= revealing_tilt

pub fn kneel_at(chosen: Mushroom) {
  if @mushroom is not none { return }
  @mushroom = chosen
  @has_seen_underside = false
  set_tilt(0.0)
  keying.go_back_to(0)
  gaze.close_in_on(chosen.place)

  // A second look at a find may narrow its season.
  if walk.find_of(chosen) is not none { walk.note_sighting(chosen) }
}

pub fn step_back() {
  if @mushroom is none { return }
  @mushroom = none
  gaze.draw_back()
  Window.focus("woods")
}

pub fn pick(find: Find) {
  walk.pick(find)
  step_back()
}

// Leaves any mushroom that she's at, and goes somewhere else.
pub fn walk_to(place: Place) {
  step_back()
  gaze.walk_to(place)
}

pub fn set_tilt(to: F64) {
  @wanted_tilt = to.clamp(0.0, 100.0)
  move_cap(@wanted_tilt)
}

pub fn turn_over() {
  @wanted_tilt = if @is_turned_over { 0.0 } else { 100.0 }
  if gaze.keeps_still() { move_cap(@wanted_tilt) }
}

fn move_cap(to: F64) {
  @tilt = to
  if @shows_underside { @has_seen_underside = true }
}

task swing {
  run while @tilt != @wanted_tilt

  var last_frame = await Window.next_frame()
  loop {
    now = await Window.next_frame()
    left = (@wanted_tilt - @tilt) * ((last_frame - now) / 130.0).exp()
    move_cap(if left.abs() < 0.5 { @wanted_tilt } else { @wanted_tilt - left })
    last_frame = now
  }
}

// Another tab may pick this mushroom, or move on to a day or a forest where it isn't up.
task let_go {
  restart on walk.mushrooms

  if @mushroom is some(held) and not walk.mushrooms.has(held) { step_back() }
}
