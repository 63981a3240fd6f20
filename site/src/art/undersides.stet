// What's under a cap, drawn face on in a circle of radius 100.
import ../rules/look { Texture }
import ./outline { Point, blob, circle, full_turn, golden_angle, line, polar, round_trip }

pub fn pattern(texture: Texture) -> Text {
  pieces = match texture {
    :gills => List.filled_by(64, gill)
    :pores => List.filled_by(230, i => circle(seed_place(i, 230), 3.4))
    :teeth => List.filled_by(150, tooth)
    :ripples => List.filled_by(7, ripple)
  }

  pieces.join("")
}

// Spreads `count` points evenly over the circle.
fn seed_place(number: Int, count: Int) -> Point {
  polar(92.0 * ((F64(number) + 0.5) / F64(count)).sqrt(), golden_angle * F64(number))
}

// Every other gill stops short of the stem.
fn gill(number: Int) -> Text {
  angle = full_turn * F64(number) / 64.0
  line([polar(if number % 2 == 0 { 10.0 } else { 52.0 }, angle), polar(97.0, angle)])
}

fn tooth(number: Int) -> Text {
  root = seed_place(number, 150) * 0.96 - Point { x: 3.6, y: 6.0 }
  "M{root.written()}q3.6-5 7.2 0q-2 7-3.6 16q-1.6-9-3.6-16Z"
}

fn ripple(number: Int) -> Text {
  waves = 6 + 2 * number
  blob(round_trip(Size(waves * 4), along => {
    swing = 4.5 * (along * full_turn * F64(waves)).sin()
    polar(22.0 + 11.5 * F64(number) + swing, full_turn * along)
  }))
}
