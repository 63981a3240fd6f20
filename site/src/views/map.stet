// The notebook's map, with a pin for each find, shading where a kind might grow, and hatching where
// it's been crossed off.
import ../art/outline { Point, circle }
import ../art/patches { border, filled }
import ../rules/crossing { percent_searched }
import ../rules/finds { Find }
import ../rules/place { Place, forest_height, forest_width }
import ../rules/shading { likely_squares }
import ../rules/species { Species }
import ../rules/squares { Square, square_count, square_size }
import ../rules/trees { TreeKind }
import ../rules/wording
import ../state/gaze
import ../state/walk
import ./ground { Brook, Ground }

pub view ForestMap(sought: Species, pins: List<Find>, on.choose: Place) {
  live is_shaded = walk.hunch_of(sought).says_where()
  live squares = likely_squares(sought, walk.forest, walk.sightings)
  live shading = wash(@squares)
  live crossed = walk.crossed_for(sought)
  live left = wash(@squares.difference(@crossed))

  fn choose(event: PointerEvent) {
    on.choose(
      Place.near(
        event.x / event.width * F64(forest_width),
        event.y / event.height * F64(forest_height),
      )
    )
  }

  <figure class="map">
    // A click is only a short cut, since the arrow keys walk to the same places.
    <div class="sheet" role="presentation" on.click={choose(event)}>
      <svg
        class="chart"
        viewBox="0 0 {forest_width} {forest_height}"
        role="img"
        aria-label="A map of the forest, with {pins.size.with_noun("find", "finds")}"
      >
        <Ground/>
        <rect class="veil" width={forest_width} height={forest_height}/>
        <Brook/>
        if @is_shaded {
          <g class="shading" class.faint={not @crossed.is_empty()}>
            <path class="rim" d={@shading}/><path class="wash" d={@shading}/>
          </g>
        }
        if not @crossed.is_empty() {
          <path class="hatched" d={filled(@crossed)}/>
          // The purple that's left goes on top, or one square of it would be lost in the hatching.
          if @is_shaded {
            <g class="left"><path class="rim" d={@left}/><path class="open" d={@left}/></g>
          }
        }
        for tree in walk.forest.land.trees {
          <circle class="tree tree-{tree.kind.name}" cx={tree.place.x} cy={tree.place.y} r="27"/>
        }
        if not walk.raked.is_empty() { <path class="searched-today" d={border(walk.raked)}/> }
        for find in pins key find.mushroom.id { <Pin find={find}/> }
      </svg>
      <Viewfinder/>
    </div>
    <Legend/>
    <figcaption>
      if @is_shaded {
        "The {sought.name} might grow in this {(100 * @squares.size).ceil_div(square_count)}% of the forest."
        if wording.progress(percent_searched(@squares, @crossed)) is some(words) { " {words}" }
      } else {
        "Your finds are pinned here. Choose a spot to walk there."
      }
    </figcaption>
  </figure>
}

view Legend() {
  <ul class="legend" aria-label="Legend">
    for kind in TreeKind.all {
      <li><i class="dot tree-{kind.name}"></i>{kind.name}</li>
    }
    <li><i class="swatch"></i>"might grow here"</li>
    <li>
      <svg viewBox="0 0 108 108" aria-hidden="true">
        <rect fill="url(#hatching)" width="108" height="108"/>
      </svg>
      "crossed off"
    </li>
  </ul>
}

// It's defined once, for every map.
pub view Hatching() {
  <pattern id="hatching" width="36" height="36" patternUnits="userSpaceOnUse">
    <rect class="rubbed-out" width="36" height="36"/>
    <path class="hatch" d="M-9 9 9-9M0 36 36 0M27 45 45 27"/>
  </pattern>
}

// Each square gets a dab that's just wide enough to cover its corners.
fn wash(squares: Set<Square>) -> Text {
  var path = ""
  for (column, row) in squares {
    middle = Point { x: F64(column) + 0.5, y: F64(row) + 0.5 } * F64(square_size)
    path.add(circle(middle, 0.72 * F64(square_size)))
  }

  path
}

view Pin(find: Find) {
  live species = find.mushroom.species

  <g
    class="pin color-{@species.look.top.color.name}"
    transform="translate({find.mushroom.place.x} {find.mushroom.place.y})"
  >
    <title>"{@species.name}, day {find.day}"</title>
    <path class="stalk" d="M-17 0h34v-60h-34Z"/>
    <path class="head" d="M-58-50a58 62 0 0 1 116 0Z"/>
  </g>
}

// It's outside the picture, so that a pan doesn't repaint the map.
view Viewfinder() {
  <div
    class="viewfinder"
    style.left="{100.0 * gaze.extent.left / F64(forest_width)}%"
    style.top="{100.0 * gaze.extent.top / F64(forest_height)}%"
    style.width="{100.0 * gaze.extent.width / F64(forest_width)}%"
    style.height="{100.0 * gaze.extent.height / F64(forest_height)}%"
  ></div>
}
