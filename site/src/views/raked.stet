// The ground that she has searched today, as it looks in the forest.
import ../art/patches { border, filled }
import ../rules/place { forest_height, forest_width }
import ../state/walk

pub view Raked() {
  <defs>
    <pattern id="furrows" width="50" height="10" patternUnits="userSpaceOnUse">
      <rect class="turned-earth" width="50" height="10"/>
      <path class="furrow" d="M0 4q12.5-4 25 0t25 0"/>
      <path class="ridge" d="M0 6q12.5-4 25 0t25 0"/>
    </pattern>
    <clipPath id="dry-land">
      <path clip-rule="evenodd" d="M0 0H{forest_width}V{forest_height}H0Z{walk.relief.water}"/>
    </clipPath>
  </defs>
  if not walk.raked.is_empty() {
    <g clip-path="url(#dry-land)">
      <path class="raked" d={filled(walk.raked)}/>
      <path class="heaped-edge" d={border(walk.raked)}/>
    </g>
  }
}
