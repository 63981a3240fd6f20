// The window onto the forest, which is dragged, pinched and tapped.
import page
import extra/gestures
import ../rules/forest { Mushroom }
import ../rules/place { forest_height, forest_width }
import ../state/gaze
import ../state/specimen
import ./ground { Ground }
import ./mushrooms { Mushrooms }
import ./reading { Roots }
import ./scenery { Floor, Trees }

pub view Woods() {
  var pointers = gestures.Pointers.new()
  var pressed: Mushroom? = none
  live scale = gaze.camera.scale(gaze.frame)

  task measure {
    await page.watch_rect("#woods", box => {
      if box is some(rect) { gaze.resize(rect.width, rect.height) }
    })
  }

  fn move(event: PointerEvent) {
    if @pointers.move(event) is some(motion) {
      gaze.follow(motion)
    } else if not event.touch {
      gaze.point_at(event.x, event.y)
    }
  }

  fn lift(event: PointerEvent) {
    touched = @pressed.take()
    if not @pointers.lift(event) { return }
    if touched is some(mushroom) {
      specimen.kneel_at(mushroom)
    } else {
      gaze.point_at(event.x, event.y)
    }
  }

  <div
    id="woods"
    class.kneeling={gaze.is_kneeling}
    class.dragging={@pointers.count() > 0}
    role="group"
    aria-label="The forest. The arrow keys walk, and plus and minus zoom."
    tabindex="0"
    inert={specimen.mushroom is not none}
    on.pointerdown={if event.button == 0 { @pointers.press(event) }}
    on.pointermove={move(event)}
    on.pointerup={lift(event)}
    on.pointercancel={
      @pointers.cancel(event)
      @pressed = none
    }
    on.wheel.prevent={gaze.follow(gestures.wheel(event, always_zooms: true))}
  >
    // The whole forest is one picture that slides about, so that a pan needs no repainting.
    <svg
      class="world"
      viewBox="0 0 {forest_width} {forest_height}"
      style.width="{F64(forest_width) * @scale}px"
      style.height="{F64(forest_height) * @scale}px"
      style.translate="{(-gaze.extent.left * @scale).round()}px {(-gaze.extent.top * @scale).round()}px"
    >
      <Ground/>
      <Floor/>
      <Roots/>
      <Trees/>
      <Mushrooms on.press={@pressed = value}/>
    </svg>
  </div>
}
