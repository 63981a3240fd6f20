// Reading the woods: which roots run under a spot, which way it faces and how damp it is.
import icons { Icon }
import ../art/crowns { root_system }
import ../art/leaves { drawn_reach }
import ../rules/place { Place }
import ../rules/squares { square_underfoot }
import ../rules/wording
import ../state/gaze
import ../state/walk
import ./scenery { placement }

const roots = root_system()

pub view Roots() {
  <g class="roots">
    for tree in walk.forest.land.trees {
      if tree.reaches(gaze.reading_place) {
        <g class="tree-{tree.kind.name}" transform={placement(tree)}>
          <path d={roots}/>
          <circle r={drawn_reach}/>
        </g>
      }
    }
  </g>
}

pub view Reading(place: Place) {
  live here = walk.forest.land.conditions(place, walk.day)

  <ul class="reading plaque" aria-label="The ground here">
    <li><Icon name={icons.trees}/>{wording.roots(@here)}</li>
    <li>
      <Icon name={if @here.ground.slope == :sunny { icons.sun } else { icons.mountain }}/>
      {wording.capitalized("{@here.ground.slope.name} slope")}
    </li>
    <li>
      <Icon name={icons.droplets}/>{wording.capitalized("{@here.ground.dampness.name} ground")}
    </li>
    if walk.hunch.says_where() and walk.hunch.fits_place(@here) {
      if walk.crossed.has(square_underfoot(place)) {
        <li><Icon name={icons.search_check}/>"Already searched"</li>
      } else {
        <li class="promising">
          <Icon name={icons.sparkles}/>"Might suit the {walk.forest.rarest.name}"
        </li>
      }
    }
  </ul>
}
