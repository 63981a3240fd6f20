// What's round the mushroom in the close-up.
import random
import ../art/leaves { leaf }
import ../art/outline { Point, full_turn, golden_angle, polar }
import ../art/undergrowth { sign_of }
import ../rules/habit { Conditions }

// The patch of floor that it grows from, with the plants and the leaves that belong there.
pub view Bed(conditions: Conditions, seed: Int) {
  live plant = sign_of(conditions.ground.dampness)

  <g class="bed bed-{conditions.ground.dampness.name}">
    // A fringe of plants follows the curve of the earth.
    for i in -24..=24 {
      size = 1.0 + F64((i * i * 7 + seed) % 9) / 10.0
      <use
        href="#plant-{@plant.name}"
        transform="translate({i * 21} {i * i / 6 - 31}) scale({size})"
      />
    }
    <ellipse class="earth" cy="330" rx="760" ry="365"/>
    <ellipse class="moss" cy="28" rx="230" ry="52"/>
    for i, (x, size) in [(-205, 3.4), (-128, 2.6), (122, 3.0), (196, 2.2)] key i {
      <use href="#plant-{@plant.name}" transform="translate({x} -10) scale({size})"/>
    }
    <g transform="translate(0 42) scale(1 .42)">
      for i in 0..64 {
        <path
          class="tree-{conditions.roots[i % conditions.roots.size].name} tone-{i / 2 % 3}"
          d={fallen_leaf(conditions, seed, i)}
        />
      }
    </g>
    <ellipse class="shadow" cx="16" cy="2" rx="62" ry="11"/>
  </g>
}

fn fallen_leaf(conditions: Conditions, seed: Int, number: Size) -> Text {
  var rng = random.stream(seed, number)
  way = polar(0.15 + 0.85 * rng.float().sqrt(), full_turn * rng.float())
  middle = Point { x: way.x * 270.0, y: way.y * 140.0 }
  kind = conditions.roots[number % conditions.roots.size]
  leaf(kind, middle, 22.0 + 6.0 * way.y + 6.0 * rng.float(), full_turn * rng.float())
}

// They come out for the rarest kind.
pub view Fireflies() {
  <radialGradient id="firefly">
    <stop offset=".2" stop-color="#fffbd8"/>
    <stop offset=".35" stop-color="#ffe27a" stop-opacity=".5"/>
    <stop offset="1" stop-color="#ffe27a" stop-opacity="0"/>
  </radialGradient>
  for i in 0..36 {
    place = polar(60.0 + 3.4 * F64(i), golden_angle * F64(i))
    <circle
      class="firefly"
      cx={place.x}
      cy={place.y * 0.7 - 110.0}
      r={3 + i % 3 * 2}
      style.animation-delay="{-i * 370}ms"
    />
  }
}
