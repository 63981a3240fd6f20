// The mushrooms that are up today, and the stalks of picked ones, as they stand in the forest.
import ../rules/forest { Mushroom }
import ../rules/squares { square_of }
import ../rules/wording
import ../state/gaze
import ../state/specimen
import ../state/walk
import ./figure { Figure }

// on.press only says that a pointer went down on one, since that may be the start of a drag.
pub view Mushrooms(on.press: Mushroom) {
  // Doubles look alike from above, so one stencil serves a whole family.
  live families = Map.of(walk.forest.guide.kinds, kind => (kind.look.top.color, kind.look))

  <defs>
    <radialGradient id="halo">
      <stop offset=".35" stop-color="#fff6d0" stop-opacity=".55"/>
      <stop offset="1" stop-color="#fff6d0" stop-opacity="0"/>
    </radialGradient>
    for color, look in @families {
      <g id="tuft-{color.name}"><Figure look={look}/></g>
    }
  </defs>
  for mushroom in walk.stalks { <Stalk mushroom={mushroom}/> }
  for mushroom in walk.mushrooms {
    is_covered = mushroom.is_shy and not walk.raked.has(square_of(mushroom.place))
    if (gaze.is_kneeling or not is_covered) and specimen.mushroom?.id != mushroom.id {
      <Tuft mushroom={mushroom} on.press={on.press(mushroom)}/>
    }
  }
}

// It has no cap, halo or label, and a pointer goes through it to the ground.
view Stalk(mushroom: Mushroom) {
  <g
    class="cut-stalk"
    data-id={mushroom.id}
    transform="translate({mushroom.place.x} {mushroom.place.y})"
    role="img"
    aria-label="The cut stalk of your {mushroom.species.name}"
  >
    <ellipse class="soil" rx="17" ry="5.5"/>
    <path class="stump" d="M-6-18L6-14C5-9 6-4 8 0Q0 4-8 0C-6-5-5-11-6-18Z"/>
    <ellipse class="cut" transform="translate(0 -16) rotate(18)" rx="6.4" ry="2.8"/>
  </g>
}

// A mushroom with a young one or two, which all spring from the same point. Its on.click is for a
// screen reader, whose clicks come with no pointer and a count of 0.
view Tuft(mushroom: Mushroom, on.press) {
  live color = mushroom.species.look.top.color.name
  live find = walk.find_of(mushroom)
  live label = if @find is some(known) {
    "{mushroom.species.name}, find {known.number}"
  } else {
    "A mushroom with {wording.top(mushroom.species.look.top)}"
  }

  live lean = if mushroom.id % 2 == 0 { 1 } else { -1 }

  <g
    class="mushroom"
    data-id={mushroom.id}
    transform="translate({mushroom.place.x} {mushroom.place.y})"
    role="button"
    aria-label={@label}
    tabindex={if gaze.goal_extent.holds(mushroom.place) { 0 } else { -1 }}
    on.pointerdown={if event.button == 0 { on.press() }}
    on.keydown.enter.prevent={specimen.kneel_at(mushroom)}
    on.keydown.space.prevent={specimen.kneel_at(mushroom)}
    on.click={if event.click_count == 0 { specimen.kneel_at(mushroom) }}
  >
    <circle class="halo" cy="-18" r="31"/>
    <ellipse class="soil" rx="17" ry="5.5"/>
    <g class="growth">
      <use href="#tuft-{@color}" transform="rotate({48 * @lean}) scale(.125)"/>
      if mushroom.id % 3 != 0 {
        <use href="#tuft-{@color}" transform="rotate({-56 * @lean}) scale(.1)"/>
      }
      <use href="#tuft-{@color}" transform="rotate({-5 * @lean}) scale(.2)"/>
    </g>
    if @find is not none {
      <g class="tag">
        <title>{mushroom.species.name}</title>
        <rect x="-27" y="5" width="54" height="14" rx="3"/>
        <text y="15.2">{mushroom.species.epithet()}</text>
      </g>
    }
  </g>
}
