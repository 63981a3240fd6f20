// The bare ground, as both the forest and its map show it.
import ../rules/place { forest_height, forest_width }
import ../state/walk

pub view Ground() {
  <g class="ground">
    <rect class="wet" width={forest_width} height={forest_height}/>
    <path class="moist" d={walk.relief.moist}/>
    <path class="dry" d={walk.relief.dry}/>
    <path class="shaded" d={walk.relief.shaded}/>
    for i, shape in walk.relief.deep_shade key i { <path class="deep-shade" d={shape}/> }
    for i, shape in walk.relief.full_sun key i { <path class="full-sun" d={shape}/> }
    <path class="contours" d={walk.relief.contours}/>
  </g>
}

pub view Brook() {
  <path class="bank" d={walk.relief.bank}/>
  <path class="water" d={walk.relief.water}/>
  <path class="current" d={walk.relief.current}/>
}
