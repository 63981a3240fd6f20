// One mushroom, seen from the ground, with a cap that can be tilted.
import icons { Icon }
import extra/gestures
import ../rules/forest { Mushroom }
import ../rules/wording
import ../state/specimen
import ../state/walk
import ./figure { Figure }
import ./reading { Reading }
import ./surroundings { Bed, Fireflies }

// Dragging across this much of the picture's height tilts the cap all the way.
const full_drag = 0.3

pub view CloseUp(mushroom: Mushroom) {
  var pointers = gestures.Pointers.new()
  live look = mushroom.species.look
  live beneath = if specimen.shows_underside {
    ", and {wording.underside(@look.underside)} underneath"
  } else {
    ""
  }

  live is_triumph = mushroom.species == walk.forest.rarest and walk.find_of(mushroom) is not none

  // Where the page scrolls, the key's first question takes the focus, and would leave this behind.
  task show { Window.scroll("html", 0, 0) }

  fn drag(event: PointerEvent) {
    motion = @pointers.move(event) else return
    specimen.set_tilt(specimen.tilt - 100.0 * motion.dy / (full_drag * max(event.height, 1.0)))
  }

  <div class="close-up" class.enchanted={@is_triumph}>
    <header>
      <button class="plaque" on.click={specimen.step_back()}>
        <Icon name={icons.arrow_left}/>"Step back"
      </button>
      <Reading place={mushroom.place}/>
    </header>
    <svg
      class="specimen"
      viewBox="-150 -245 300 290"
      role="img"
      aria-label="A mushroom with {wording.top(@look.top)}{@beneath}"
      on.pointerdown={if event.button == 0 { @pointers.press(event) }}
      on.pointermove={drag(event)}
      on.pointerup={@pointers.lift(event)}
      on.pointercancel={@pointers.cancel(event)}
    >
      <Bed conditions={walk.forest.land.conditions(mushroom.place, walk.day)} seed={mushroom.id}/>
      <Figure look={@look} tilt={specimen.tilt}/>
      <use href="#plant-grass" transform="translate(-24 9) scale(1.1)"/>
      <use href="#plant-grass" transform="translate(22 11) scale(-.8 .8)"/>
      if @is_triumph { <Fireflies/> }
    </svg>
    <footer class="plaque">
      <label>
        "Drag the cap up to tilt it"
        <input
          type="range"
          aria-label="Tilt"
          min="0"
          max="100"
          value={specimen.tilt.round().to_int_clamped(0, 100)}
          on.input={specimen.set_tilt(F64(value))}
        />
      </label>
      <button class="gold" on.click={specimen.turn_over()}>
        if specimen.is_turned_over { "Turn it back" } else { "Turn it over" }
      </button>
    </footer>
  </div>
}
