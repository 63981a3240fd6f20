// The mushrooms that are up today, as they stand in the forest.
import ../rules/forest { Mushroom }
import ../state/gaze
import ../state/walk
import ./figure { Figure }

pub view Mushrooms() {
  // Doubles look alike from above, so one stencil serves a whole family.
  live families = Map.of(walk.forest.guide.kinds, kind => (kind.look.top.color, kind.look))

  <defs>
    <radialGradient id="halo">
      <stop offset=".35" stop-color="#fff6d0" stop-opacity=".55"/>
      <stop offset="1" stop-color="#fff6d0" stop-opacity="0"/>
    </radialGradient>
    for color, look in @families {
      <g id="tuft-{color.name}"><Figure look={look}/></g>
    }
  </defs>
  for mushroom in walk.mushrooms {
    if gaze.is_kneeling or not mushroom.is_shy { <Tuft mushroom={mushroom}/> }
  }
}

// A mushroom with a young one or two. They all spring from the same point.
view Tuft(mushroom: Mushroom) {
  live color = mushroom.species.look.top.color.name
  live lean = if mushroom.id % 2 == 0 { 1 } else { -1 }

  <g
    class="mushroom"
    class.shy={mushroom.is_shy}
    data-id={mushroom.id}
    transform="translate({mushroom.place.x} {mushroom.place.y})"
  >
    <circle class="halo" cy="-18" r="31"/>
    <ellipse class="soil" rx="17" ry="5.5"/>
    <g class="growth">
      <use href="#tuft-{@color}" transform="rotate({48 * @lean}) scale(.125)"/>
      if mushroom.id % 3 != 0 {
        <use href="#tuft-{@color}" transform="rotate({-56 * @lean}) scale(.1)"/>
      }
      <use href="#tuft-{@color}" transform="rotate({-5 * @lean}) scale(.2)"/>
    </g>
  </g>
}
