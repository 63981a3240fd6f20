// A whole forest, grown from its number. The rules that it always keeps are the claims on Forest.
import random { Rng }
import ./guide { Guide }
import ./habit { Aspect }
import ./key { Key, asks_fairly, endings, names_reached }
import ./land { Land, Site }
import ./niches
import ./place { Place }
import ./species { Species }
import ./weather { Day }

pub const last_number = 9999

pub type ForestNumber = Int where 1 <= it <= last_number, "Choose a number from 1 to 9999."

const most_of_a_common_kind = 14
const most_of_the_rarest = 3

// A mushroom comes up in the same place after every rain. A shy one keeps under the leaves.
pub data Mushroom { key id: Int, species: Species, place: Place, is_shy: Bool }

// An old saying, that the rarest kind has one aspect of its habit in common with another.
pub data Saying { key aspect: Aspect, companion: Species }

pub type Forest {
  pub readonly land: Land,
  pub readonly guide: Guide,
  pub readonly key: Key,
  pub readonly rarest: Species,
  pub readonly sayings: List<Saying>,
  pub readonly mushrooms: List<Mushroom>,
}
  // Every mushroom grows on the ground that it favors, and its partner tree's roots reach it.
  claim every mushroom in @mushrooms {
    @land.offers(mushroom.species.habit.habitat, mushroom.place)
  }
  // True answers lead every mushroom to exactly one name, which is its own.
  claim every mushroom in @mushrooms {
    names_reached(@key, mushroom.species.look) == [mushroom.species]
  }
  // The key lists each kind once, so a wrong answer never leads to the right name.
  claim every kind: Species {
    endings(@key).count(one => one == kind) == (if @guide.kinds.has(kind) { 1 } else { 0 })
  }
  claim asks_fairly(@key)
  claim every mushroom in @mushrooms { @guide.kinds.has(mushroom.species) }
  // The rarest kind is one of the guide's, and always keeps under the leaves.
  claim @guide.kinds.has(@rarest)
  claim every mushroom in @mushrooms {
    if mushroom.species == @rarest { mushroom.is_shy }
  }
  // A saved find can only mean one mushroom.
  claim every i, mushroom in @mushrooms { mushroom.id == i }
  // The old sayings are true.
  claim every saying in @sayings {
    saying.companion.habit.need(saying.aspect) == @rarest.habit.need(saying.aspect)
  }
  // Each sends her after another kind that's in the guide, and never after the rarest itself.
  claim every saying in @sayings {
    @guide.kinds.has(saying.companion) and saying.companion != @rarest
  }

pub fn Forest.new(number: ForestNumber) -> Forest {
  var rng = random.new(number), guide = Guide()
  land = Land(edit rng)
  sites = land.sites(edit rng)
  for habits in niches.choose_habits(sites, edit rng) { _ = guide.invent(habits, edit rng) }

  rarest = guide.kinds[0]
  Forest {
    key: key.build(guide.kinds),
    sayings: sayings_about(rarest, guide.kinds),
    mushrooms: sow(sites, guide.kinds, rarest),
    land,
    guide,
    rarest,
  }
}

// The mushrooms that are in season on a day, from north to south. One is only "up" if it also has
// no stalk, and Basket.left_up gives those, which the page draws.
pub fn Forest.in_season_on(self, day: Day) -> List<Mushroom> {
  claim every mushroom in result { @mushrooms.has(mushroom) and @is_in_season(mushroom, day) }
  claim every mushroom in @mushrooms {
    if @is_in_season(mushroom, day) { result.has(mushroom) }
  }

  // This is SPEC.md's own rule: a mushroom appears only within reach of its partner tree's roots.
  claim every mushroom in result {
    any tree in @land.trees {
      tree.kind == mushroom.species.habit.habitat.tree and tree.reaches(mushroom.place)
    }
  }

  @mushrooms
    .filter(mushroom => @is_in_season(mushroom, day))
    .sorted_by(mushroom => mushroom.place.y)
}

pub fn Forest.is_in_season(self, mushroom: Mushroom, day: Day) -> Bool {
  mushroom.species.habit.season.includes(@land.weather.days_since_rain(day))
}

// Each site goes to a species that it suits, or to the scarcer one if it suits two.
fn sow(sites: [Site], kinds: [Species], rarest: Species) -> List<Mushroom> {
  claim every i, mushroom in result { mushroom.id == i }
  claim every mushroom in result {
    if mushroom.species == rarest { mushroom.is_shy }
  }

  claim every mushroom in result {
    kinds.has(mushroom.species)
      and sites.has(Site { place: mushroom.place, habitat: mushroom.species.habit.habitat })
  }

  var mushrooms = List<Mushroom>(), counts = Map<Text, Int>()
  for site in sites {
    suited = kinds.filter(kind => kind.habit.habitat == site.habitat)
    species = suited.min_by(kind => counts.get(kind.name) else 0) else continue
    count = counts.get(species.name) else 0
    is_rarest = species == rarest
    counts[species.name] = count + 1
    if count >= (if is_rarest { most_of_the_rarest } else { most_of_a_common_kind }) { continue }
    is_shy = is_rarest or count % 4 == 3
    mushrooms.push(Mushroom { id: mushrooms.size, species, place: site.place, is_shy })
  }

  mushrooms
}

// Each saying names a kind from a different family.
fn sayings_about(rarest: Species, kinds: [Species]) -> List<Saying> {
  claim every saying in result {
    saying.companion.habit.need(saying.aspect) == rarest.habit.need(saying.aspect)
      and kinds.has(saying.companion)
      and saying.companion != rarest
  }

  var sayings = List<Saying>(), families = Set.of([rarest.family])
  for aspect in Aspect.all {
    sharing = kinds.filter(kind => kind.habit.need(aspect) == rarest.habit.need(aspect))
    companion = sharing.first_where(kind => not families.has(kind.family)) else continue
    families.add(companion.family)
    sayings.push(Saying { aspect, companion })
  }

  sayings
}

// A good place to begin a day, with as many kinds as can be in sight of it.
pub fn Forest.trailhead(self, day: Day) -> Place {
  in_sight = @in_season_on(day).filter(mushroom => not mushroom.is_shy)
  best = in_sight.max_by(middle => {
    near = in_sight.filter(other => other.place.is_within(300, middle.place))
    (Set.of(near.map(other => other.species.family)).size, near.size)
  })

  best?.place else @land.trees[0].place
}
