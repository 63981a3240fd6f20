// The window onto the forest, which is dragged, pinched and tapped.
import page
import extra/gestures
import ../rules/forest { Mushroom }
import ../rules/place { forest_height, forest_width }
import ../state/gaze
import ../state/specimen
import ./ground { Ground }
import ./mushrooms { Mushrooms }
import ./raked { Raked }
import ./reading { Roots }
import ./ring { Ring }
import ./scenery { Crowns, Floor, Trunks }

pub view Woods() {
  var pointers = gestures.Pointers.new()
  var pressed: Mushroom? = none

  task measure {
    await page.watch_rect("#woods", box => {
      if box is some(rect) { gaze.resize(rect.width, rect.height) }
    })
  }

  fn move(event: PointerEvent) {
    if @pointers.move(event) is some(motion) {
      gaze.follow(motion)
    } else if not event.touch {
      gaze.hover(event)
    }
  }

  fn lift(event: PointerEvent) {
    touched = @pressed.take()
    if not @pointers.lift(event) { return }
    if touched is some(mushroom) { specimen.kneel_at(mushroom) } else { gaze.put_ring(event) }
  }

  <div
    id="woods"
    class.kneeling={gaze.is_kneeling}
    class.dragging={@pointers.count() > 0}
    role="group"
    aria-label="The forest. The arrow keys walk, and plus and minus zoom."
    tabindex="0"
    inert={specimen.mushroom is not none}
    on.pointerdown={if event.button == 0 { @pointers.press(event) }}
    on.pointermove={move(event)}
    on.pointerup={lift(event)}
    on.pointercancel={
      @pointers.cancel(event)
      @pressed = none
    }
    // A tap would otherwise be followed by mouse events, which land on whatever it has just opened.
    on.touchstart={event.prevent_default()}
    on.wheel.prevent={gaze.follow(gestures.wheel(event, always_zooms: true))}
  >
    <Picture>
      <Layer><Ground/><Floor/></Layer>
      <Layer><Raked/></Layer>
      <Layer><Roots/></Layer>
      <Layer><Trunks/></Layer>
      <Layer class="crowns"><Crowns/></Layer>
      <Layer><Ring/></Layer>
      <Layer class="world"><Mushrooms on.press={@pressed = value}/></Layer>
    </Picture>
  </div>
}

// The whole forest is one picture. The browser slides and stretches it while the camera moves, and
// it's only painted afresh once a zoom has settled.
view Picture(children: view()) {
  var painted_scale = gaze.goal.scale(gaze.frame)
  live wanted_scale = gaze.goal.scale(gaze.frame)
  live scale = gaze.camera.scale(gaze.frame)

  task sharpen {
    restart on @wanted_scale

    // Shrinking a large picture a long way would take far more memory than painting a small one.
    if @wanted_scale > @painted_scale / 1.5 { await sleep(300ms) }
    @painted_scale = @wanted_scale
  }

  <div
    class="picture"
    style.width="{F64(forest_width) * @painted_scale}px"
    style.height="{F64(forest_height) * @painted_scale}px"
    style.translate="{(-gaze.extent.left * @scale).round()}px {(-gaze.extent.top * @scale).round()}px"
    style.scale="{@scale / @painted_scale}"
  >
    children()
  </div>
}

// A change to one layer, such as the roots under the pointer, doesn't repaint the others.
view Layer(children: view(), ...svg) {
  <svg viewBox="0 0 {forest_width} {forest_height}" role="presentation" ...>children()</svg>
}
