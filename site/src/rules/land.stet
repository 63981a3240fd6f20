// A forest without its mushrooms: the ground, the trees and the weather.
import math { pi }
import random { Rng }
import ./habit { Conditions, Habitat }
import ./place { Place, forest_height, forest_width }
import ./terrain { Terrain }
import ./trees { Tree, plant, roots_at }
import ./weather { Day, Weather }

pub data Land { terrain: Terrain, trees: List<Tree>, weather: Weather }

// A place where a mushroom could grow, and what it offers.
pub data Site { place: Place, habitat: Habitat }

const tries_for_each_tree = 26
const elbow_room = 58
const margin = 60

pub fn Land.new(edit rng: Rng) -> Land {
  terrain = Terrain(edit rng)
  Land { trees: plant(terrain, edit rng), terrain, weather: Weather(u32.wrap(rng.next())) }
}

pub fn Land.conditions(self, place: Place, day: Day) -> Conditions {
  // She notes just what the place offers, and the weather of that very day.
  claim every habitat: Habitat {
    @offers(habitat, place) == (result.roots.has(habitat.tree) and result.ground == habitat.ground)
  }

  claim result.days_since_rain == @weather.days_since_rain(day)

  Conditions {
    roots: roots_at(@trees, place),
    ground: @terrain.ground_at(place),
    days_since_rain: @weather.days_since_rain(day),
  }
}

pub spec fn Land.offers(self, habitat: Habitat, place: Place) -> Bool {
  @terrain.ground_at(place) == habitat.ground
    and (any tree in @trees { tree.kind == habitat.tree and tree.reaches(place) })
}

// Scatters sites over every tree's roots, and lists them in a random order.
pub fn Land.sites(self, edit rng: Rng) -> List<Site> {
  claim every site in result { @offers(site.habitat, site.place) }

  var sites = List<Site>()
  for tree in @trees {
    for _ in 0..tries_for_each_tree {
      place = somewhere_near(tree, edit rng)
      if not tree.reaches(place) or not @is_in_plain_view(place) { continue }
      if sites.any(site => site.place.is_within(elbow_room, place)) { continue }
      sites.push(Site {
        place,
        habitat: Habitat { tree: tree.kind, ground: @terrain.ground_at(place) },
      })
    }
  }

  rng.shuffle(edit sites)
  sites
}

fn somewhere_near(tree: Tree, edit rng: Rng) -> Place {
  angle = 2.0 * pi * rng.float()
  distance = F64(tree.reach) * (0.3 + 0.62 * rng.float())
  Place.near(F64(tree.place.x) + distance * angle.cos(), F64(tree.place.y) + distance * angle.sin())
}

fn Land.is_in_plain_view(self, place: Place) -> Bool {
  margin < place.x < forest_width - margin
    and margin < place.y < forest_height - margin
    and @terrain.from_brook(place) > 55.0
    and not @trees.any(tree => tree.covers(place))
}
