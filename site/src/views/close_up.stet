// One mushroom, seen from the ground, with a cap that can be tilted.
import icons { Icon }
import random
import extra/gestures
import ../art/leaves { leaf }
import ../art/outline { Point, full_turn, polar }
import ../art/undergrowth { sign_of }
import ../rules/forest { Mushroom }
import ../rules/habit { Conditions }
import ../rules/wording
import ../state/specimen
import ../state/walk
import ./figure { Figure }
import ./reading { Reading }

// Dragging across this much of the picture's height tilts the cap all the way.
const full_drag = 0.3

pub view CloseUp(mushroom: Mushroom) {
  var pointers = gestures.Pointers.new()
  live look = mushroom.species.look
  live beneath = if specimen.shows_underside {
    ", and {wording.underside(@look.underside)} underneath"
  } else {
    ""
  }

  live is_triumph = mushroom.species == walk.forest.rarest and walk.find_of(mushroom) is not none

  fn drag(event: PointerEvent) {
    motion = @pointers.move(event) else return
    specimen.set_tilt(specimen.tilt - 100.0 * motion.dy / (full_drag * max(event.height, 1.0)))
  }

  <div class="close-up" class.enchanted={@is_triumph}>
    <header>
      <button class="plaque" on.click={specimen.step_back()}>
        <Icon name={icons.arrow_left}/>"Step back"
      </button>
      <Reading place={mushroom.place}/>
    </header>
    <svg
      class="specimen"
      viewBox="-150 -245 300 290"
      role="img"
      aria-label="A mushroom with {wording.top(@look.top)}{@beneath}"
      on.pointerdown={if event.button == 0 { @pointers.press(event) }}
      on.pointermove={drag(event)}
      on.pointerup={@pointers.lift(event)}
      on.pointercancel={@pointers.cancel(event)}
    >
      <Bed conditions={walk.forest.land.conditions(mushroom.place, walk.day)} seed={mushroom.id}/>
      <Figure look={@look} tilt={specimen.tilt}/>
      <use href="#plant-grass" transform="translate(-24 9) scale(1.1)"/>
      <use href="#plant-grass" transform="translate(22 11) scale(-.8 .8)"/>
      if @is_triumph { <Fireflies/> }
    </svg>
    <footer class="plaque">
      <label>
        "Drag the cap up to tilt it"
        <input
          type="range"
          aria-label="Tilt"
          min="0"
          max="100"
          value={specimen.tilt.round().to_int_clamped(0, 100)}
          on.input={specimen.set_tilt(F64(value))}
        />
      </label>
      <button class="gold" on.click={specimen.turn_over()}>
        if specimen.is_turned_over { "Turn it back" } else { "Turn it over" }
      </button>
    </footer>
  </div>
}

view Fireflies() {
  <radialGradient id="firefly">
    <stop offset=".2" stop-color="#fffbd8"/>
    <stop offset=".35" stop-color="#ffe27a" stop-opacity=".5"/>
    <stop offset="1" stop-color="#ffe27a" stop-opacity="0"/>
  </radialGradient>
  for i in 0..36 {
    place = polar(60.0 + 3.4 * F64(i), 2.39996 * F64(i))
    <circle
      class="firefly"
      cx={place.x}
      cy={place.y * 0.7 - 110.0}
      r={3 + i % 3 * 2}
      style.animation-delay="{-i * 370}ms"
    />
  }
}

// The patch of floor that it grows from, with the plants and the leaves that belong there.
view Bed(conditions: Conditions, seed: Int) {
  live plant = sign_of(conditions.ground.dampness)

  <g class="bed bed-{conditions.ground.dampness.name}">
    for i in -24..=24 {
      <use
        href="#plant-{@plant.name}"
        transform="translate({i * 21} {i * i / 6 - 31}) scale({1.0 + F64((i * i * 7 + seed) % 9) / 10.0})"
      />
    }
    <ellipse class="earth" cy="330" rx="760" ry="365"/>
    <ellipse class="moss" cy="28" rx="230" ry="52"/>
    for i, (x, size) in [(-205, 3.4), (-128, 2.6), (122, 3.0), (196, 2.2)] key i {
      <use href="#plant-{@plant.name}" transform="translate({x} -10) scale({size})"/>
    }
    <g transform="translate(0 42) scale(1 .42)">
      for i in 0..64 {
        <path
          class="tree-{conditions.roots[i % conditions.roots.size].name} tone-{i / 2 % 3}"
          d={fallen_leaf(conditions, seed, i)}
        />
      }
    </g>
    <ellipse class="shadow" cx="16" cy="2" rx="62" ry="11"/>
  </g>
}

fn fallen_leaf(conditions: Conditions, seed: Int, number: Size) -> Text {
  var rng = random.stream(seed, number)
  way = polar(0.15 + 0.85 * rng.float().sqrt(), full_turn * rng.float())
  middle = Point { x: way.x * 270.0, y: way.y * 140.0 }
  kind = conditions.roots[number % conditions.roots.size]
  leaf(kind, middle, 22.0 + 6.0 * way.y + 6.0 * rng.float(), full_turn * rng.float())
}
