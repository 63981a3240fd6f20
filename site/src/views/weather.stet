// The day and its weather.
import icons { Icon }
import ../art/leaves { leaf }
import ../art/outline { Point }
import ../rules/trees { TreeKind }
import ../rules/wording
import ../state/walk

pub view Almanac() {
  live icon = match walk.days_since_rain {
    0 => icons.cloud_rain
    1 | 2 => icons.cloud_sun
    else => icons.sun
  }

  <div class="almanac plaque">
    <Icon name={@icon}/>
    <p role="status"><b>"Day {walk.day}"</b>" "<span>{wording.rain(walk.days_since_rain)}</span></p>
    <button class="gold" on.click={walk.come_back_tomorrow()}>"Next day"</button>
  </div>
}

// What falls between the walker and the forest: rain on a wet day, and otherwise leaves.
pub view Sky() {
  <div class="sky" class.raining={walk.days_since_rain == 0} aria-hidden="true" key={walk.day}>
    if walk.days_since_rain == 0 {
      for i in 0..48 {
        <div class="drop" style.left="{i * 37 % 110}%" style.animation-delay="{-i * 173}ms"></div>
      }
    } else {
      for i in 0..7 {
        kind = TreeKind.all[i % 4]
        <div
          class="leaf tree-{kind.name}"
          style.left="{i * 31 % 95}%"
          style.animation-delay="{-i * 2700}ms"
        >
          <svg viewBox="-12 -12 24 24"><path d={leaf(kind, Point {}, 10.0, F64(i))}/></svg>
        </div>
      }
    }
  </div>
}
