// The notebook's small pictures.
import ../rules/look { Look, Top, Trait, Underside }
import ../rules/wording
import ./figure { Disc, Figure }

pub view Portrait(look: Look, ...svg) {
  <svg class="portrait" viewBox="-100 -232 200 244" aria-hidden="true" ...>
    <Figure look={look}/>
  </svg>
}

pub view UnderView(underside: Underside) {
  <svg class="under-view" viewBox="-102 -102 204 204" aria-hidden="true">
    <Disc underside={underside}/>
  </svg>
}

// A species as a field guide would show it, from the side and from below.
pub view Plate(look: Look) {
  <figure class="plate">
    <Portrait look={look}/>
    <UnderView underside={look.underside}/>
    <figcaption>
      "{wording.capitalized(wording.top(look.top))}. It has "
      <b>{wording.underside(look.underside)}</b>
      " underneath."
    </figcaption>
  </figure>
}

const ordinary = Look {
  top: Top { shape: :rounded, color: :ivory, marks: :plain, stem: :bare, foot: :slender },
  underside: Underside { texture: :gills, tint: :cream },
}

// One trait, shown on a mushroom that's otherwise as dull as can be.
pub view TraitSketch(shown: Trait) {
  live look = ordinary.given(shown)

  match shown.feature() {
    :texture | :tint => <svg
      class="trait under-view only-{shown.feature().name}"
      viewBox="-102 -102 204 204"
      aria-hidden="true"
    >
      <Disc underside={@look.underside}/>
    </svg>
    :marks | :color => <svg class="trait" viewBox="-85 -220 170 170" aria-hidden="true">
      <Figure look={@look}/>
    </svg>
    else => <svg class="trait" viewBox="-110 -230 220 240" aria-hidden="true">
      <Figure look={@look}/>
    </svg>
  }
}
