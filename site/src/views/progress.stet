// The whole key in small, with the way that she has come picked out.
import ../art/branches { Twig, column_width, tree_height, twigs }
import ../state/keying
import ../state/walk
import ./figure { Disc, Figure }

pub view Progress() {
  live kinds = walk.forest.key.kinds()
  live remaining = keying.here.kinds()
  live branches = twigs(walk.forest.key)

  fn standing(twig: Twig) -> Literal {
    if @remaining.all(kind => twig.kinds.has(kind)) { return "taken" }
    if twig.kinds.any(kind => @remaining.has(kind)) { "ahead" } else { "ruled-out" }
  }

  <figure class="progress">
    <svg viewBox="0 0 {F64(@kinds.size) * column_width} {tree_height + 64.0}" aria-hidden="true">
      for i, twig in @branches key i { <path class="twig {standing(twig)}" d={twig.path}/> }
      for i, kind in @kinds {
        <g
          class="ending"
          class.ruled-out={not @remaining.has(kind)}
          transform="translate({(F64(i) + 0.5) * column_width} {tree_height})"
        >
          <g transform="translate(0 37) scale(.155)"><Figure look={kind.look}/></g>
          <g transform="translate(0 52) scale(.11)"><Disc underside={kind.look.underside}/></g>
        </g>
      }
    </svg>
    <figcaption>"{@remaining.size} of {@kinds.size} kinds left"</figcaption>
  </figure>
}
