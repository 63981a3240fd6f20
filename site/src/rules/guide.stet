// Invents a forest's species, a pair of doubles at a time.
import random { Rng }
import ./habit { Habit }
import ./look { Color, Foot, Look, Marks, Shape, Stem, Texture, Tint, Top, Underside }
import ./species { Species, look_different }

const families: List<Text> = [
  "Nodkin", "Dimmock", "Wimblet", "Mumpet", "Tussle", "Hobkin", "Fuddle", "Snickle", "Brolly",
  "Quibble", "Mizzle", "Drowsel", "Tumblet", "Whisket",
]

const epithets: List<Text> = [
  "Parson’s", "Poacher’s", "Tinker’s", "Widow’s", "Miller’s", "Badger’s", "Ferryman’s",
  "Wren’s", "Sleepy", "Bashful", "Humble", "Sulky", "Merry", "Solemn",
  "Wayward", "Nimble", "Gossip’s", "Fiddler’s", "Hermit’s", "Dawdling",
]

// The first pair that's invented begins with the rarest species, which gets one of these.
const rare_epithets: List<Text> = ["Moonlit", "Midnight", "Starlit", "Twilight"]

pub type Guide { pub readonly kinds: List<Species> = [] }
  claim look_different(@kinds)
  claim every a in @kinds {
    every b in @kinds { a == b or a.name != b.name }
  }
  claim every kind in @kinds {
    any other in @kinds { other.is_double_of(kind) }
  }
  // The forest draws all the caps of one color from one stencil, so they have to look alike.
  claim every a in @kinds {
    every b in @kinds {
      a.look.top.color != b.look.top.color or a.look.top == b.look.top
    }
  }

pub fn Guide.new() -> Guide { Guide {} }

// Adds two doubles that have these habits, and returns them. It draws again until the pair has
// names and a color of its own.
pub fn Guide.invent(edit self, habits: (Habit, Habit), edit rng: Rng) -> (Species, Species) {
  require @kinds.size < 2 * Color.all.size
  claim @kinds == old @kinds + [result.0, result.1]
  claim (result.0.habit, result.1.habit) == habits

  loop {
    (a, b) = draw_pair(habits, if @kinds.is_empty() { rare_epithets } else { epithets }, edit rng)
    if a.name == b.name or not a.is_double_of(b) { continue }
    if @kinds.any(kind => clash(kind, a) or clash(kind, b)) { continue }
    @kinds += [a, b]
    return (a, b)
  }
}

fn clash(a: Species, b: Species) -> Bool {
  a.name == b.name
    or a.family == b.family
    or a.look.top.color == b.look.top.color
    or a.epithet() == b.epithet()
}

fn draw_pair(habits: (Habit, Habit), first_epithets: [Text], edit rng: Rng) -> (Species, Species) {
  family = pick(families, edit rng)
  top = Top {
    shape: pick(Shape.all, edit rng),
    color: pick(Color.all, edit rng),
    marks: pick(Marks.all, edit rng),
    stem: pick(Stem.all, edit rng),
    foot: pick(Foot.all, edit rng),
  }

  one = Underside { texture: pick(Texture.all, edit rng), tint: pick(Tint.all, edit rng) }

  // Only one thing gives a double away.
  other = if rng.chance(0.7) {
    Underside { ..one, texture: pick(Texture.all, edit rng) }
  } else {
    Underside { ..one, tint: pick(Tint.all, edit rng) }
  }

  names = ("{pick(first_epithets, edit rng)} {family}", "{pick(epithets, edit rng)} {family}")
  (
    Species { name: names.0, family, look: Look { top, underside: one }, habit: habits.0 },
    Species { name: names.1, family, look: Look { top, underside: other }, habit: habits.1 },
  )
}

fn pick<T: Copy>(choices: [T], edit rng: Rng) -> T {
  rng.choice(choices) else panic("there's nothing to pick from")
}

test "a full guide has six families, each with its own color" (seed: u32, habit: Habit) {
  var rng = random.new(seed), guide = Guide()
  for _ in 0..6 { _ = guide.invent((habit, habit), edit rng) }

  expect Set.of(guide.kinds.map(kind => kind.name)).size == 12
  expect Set.of(guide.kinds.map(kind => kind.family)).size == 6
  expect Set.of(guide.kinds.map(kind => kind.look.top.color)).size == 6
  for kind in guide.kinds {
    doubles = guide.kinds.filter(other => other.is_double_of(kind))
    expect doubles.map(double => double.family) == [kind.family]
  }
}
