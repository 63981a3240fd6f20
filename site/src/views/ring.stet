// The ring on the ground, which shows where she'll kneel or search.
import ../state/gaze

// It doesn't shrink with the forest, or she'd lose it when she zooms out.
pub view Ring() {
  live size = max(1.0, 1.0 / gaze.goal.scale(gaze.frame))

  <g id="ring">
    <circle
      class="edge"
      cx={gaze.ring.x}
      cy={gaze.ring.y}
      r={5.0 * @size}
      stroke-width={4.5 * @size}
    />
    <circle
      class="line"
      cx={gaze.ring.x}
      cy={gaze.ring.y}
      r={5.0 * @size}
      stroke-width={2.0 * @size}
    />
  </g>
}
