// The one drawing of a mushroom, which the forest, the close-up and the notebook all use.
import ../art/cap { Cap }
import ../art/undersides { pattern }
import ../rules/look { Foot, Look, Top, Underside }

const stem_height = 122

table stem_outline(foot: Foot) -> Str {
  :slender => "M-11-122Q0-132 11-122C4-86 5-44 15-3Q3 6-12-1C-21-44-19-86-11-122Z"
  :swollen => "M-11-122Q0-132 11-122C5-94 5-70 10-52C15-36 35-32 33-13C31 9-35 10-35-13C-35-30-20-36-19-54C-18-74-17-96-11-122Z"
}

const fibers = "M-4-116C-9-90-11-60-9-30M3-108C0-86-1-70 0-52M3-40Q4-22 7-8M-7-20Q-7-12-4-4"

const ring =
  "M-18-86Q-6-81 7-85Q11-72 23-63Q16-56 9-59Q2-51-6-57Q-15-52-21-60Q-28-57-34-65Q-22-73-18-86Z"

// It stands at the origin, and is about 200 wide and 220 high.
pub view Figure(look: Look, tilt: F64 = 0.0) {
  live cap = Cap(look.top.shape, tilt)
  live placement = "translate(0 {-stem_height}) rotate({(-3.0 - tilt * 0.09).round_to(1)})"

  <g class="figure">
    if @cap.openness() == 0.0 { <Stem top={look.top}/> }
    <g transform={@placement}>
      <CapTop top={look.top} cap={@cap}/>
      if @cap.openness() > 0.0 {
        scale = @cap.radius() / 100.0
        <g transform="scale({scale.round_to(3)} {(scale * @cap.openness()).round_to(3)})">
          <Disc underside={look.underside}/>
        </g>
      }
    </g>
    if @cap.openness() > 0.0 { <Stem top={look.top}/> }
  </g>
}

view CapTop(top: Top, cap: Cap) {
  live silhouette = cap.silhouette()

  <g class="cap shape-{top.shape.name} color-{top.color.name}">
    <path class="edge" d={@silhouette}/>
    <path class="skin" d={@silhouette}/>
    <path class="marks-{top.marks.name}" d={cap.marks(top.marks)}/>
    <path fill="url(#cap-light)" d={@silhouette}/>
  </g>
}

pub view Disc(underside: Underside) {
  <g class="underside tint-{underside.tint.name}">
    <circle class="flesh" r="97"/>
    <path class="texture-{underside.texture.name}" d={pattern(underside.texture)}/>
    <circle r="97" fill="url(#hollow-light)"/>
  </g>
}

view Stem(top: Top) {
  <g class="stem foot-{top.foot.name}">
    <path d={stem_outline(top.foot)}/>
    <path class="fibers" d={fibers}/>
    if top.stem == :ringed { <path class="ring" d={ring}/> }
  </g>
}

// The gradients that every figure refers to.
pub view Lighting() {
  <radialGradient id="cap-light" cx=".32" cy=".2" r=".95">
    <stop offset="0" stop-color="#fff" stop-opacity=".42"/>
    <stop offset=".42" stop-color="#fff" stop-opacity="0"/>
    <stop offset=".55" stop-color="#20081c" stop-opacity="0"/>
    <stop offset="1" stop-color="#20081c" stop-opacity=".42"/>
  </radialGradient>
  <radialGradient id="hollow-light">
    <stop offset=".08" stop-color="#2a1408" stop-opacity=".45"/>
    <stop offset=".5" stop-color="#2a1408" stop-opacity="0"/>
    <stop offset=".88" stop-color="#2a1408" stop-opacity="0"/>
    <stop offset="1" stop-color="#2a1408" stop-opacity=".22"/>
  </radialGradient>
  <linearGradient id="stem-light">
    <stop offset="0" stop-color="#eadcbc"/>
    <stop offset=".3" stop-color="#fffaea"/>
    <stop offset="1" stop-color="#c4ab80"/>
  </linearGradient>
}
