// Shares a forest's habitats out among its species.
import random { Rng }
import ./habit { Aspect, Habit, Habitat }
import ./land { Site }
import ./weather { Season }

pub const pair_count = 6

// A habitat with fewer than `roomy` sites is a second choice, and one with fewer than `cramped`
// isn't used at all.
const roomy = 10
const cramped = 5

// Gives the habits of each pair of doubles. The very first is the rarest kind's. Each of the next
// four pairs begins with a kind that shares one aspect of it, so that it can be worked out. Two
// doubles never have the same partner tree.
pub fn choose_habits(sites: [Site], edit rng: Rng) -> List<(Habit, Habit)> {
  claim result.size == pair_count

  var queue = by_room(sites), pairs = List<(Habit, Habit)>()
  seasons = rng.sample(Season.all, 3)
  for i in 0..pair_count {
    shared = if i > 0 { Aspect.all.get(i - 1) } else { none }
    season = seasons[if shared == Aspect.season { 0 } else { i % 3 }]
    habitat = next_habitat(edit queue, habitat => {
      aspect = shared else return true
      Habit { habitat, season }.need(aspect) == pairs[0].0.need(aspect)
    })

    doubles_habitat = next_habitat(edit queue, other => other.tree != habitat.tree)
    pairs.push(
      (Habit { habitat, season }, Habit { habitat: doubles_habitat, season: seasons[(i + 1) % 3] })
    )
  }

  pairs
}

fn by_room(sites: [Site]) -> List<Habitat> {
  var counts = Map<Habitat, Int>()
  for site in sites { counts.get_or_insert(site.habitat, 0) += 1 }
  counts.retain((_, count) => count >= cramped)
  counts.keys().sorted_by(habitat => -min(counts[habitat], roomy))
}

// Takes the first habitat that will do, and sends it to the back of the queue.
fn next_habitat(edit queue: List<Habitat>, will_do: fn(Habitat) -> Bool) -> Habitat {
  position = queue.find_where(will_do) else panic("this forest has only one kind of tree")
  habitat = queue.remove(position)
  queue.push(habitat)
  habitat
}
