// The mushrooms that the walker has named, and the days on which she has seen them.
import json { Json }
import ./forest { Forest, Mushroom }
import ./habit { Aspect, Conditions }
import ./weather { Day }

// This is all that's saved of a sighting. The rest is worked out from the forest.
pub data Entry { mushroom: Int, day: Day }
pub Entry is Json

// A mushroom's first sighting. These are what's numbered, counted and pinned.
pub type Find { pub readonly number: Int, pub readonly mushroom: Mushroom, pub readonly day: Day }

// A day on which she named a mushroom, or chose it again. These are what the notebook learns from.
pub type Sighting {
  pub readonly mushroom: Mushroom,
  pub readonly day: Day,
  pub readonly conditions: Conditions,
}
  // What was noted always suits its species, so it can't mislead.
  claim every aspect: Aspect { @mushroom.species.habit.need(aspect).is_met(@conditions) }

spec fn Find.entry(self) -> Entry { Entry { mushroom: @mushroom.id, day: @day } }

spec fn Sighting.entry(self) -> Entry { Entry { mushroom: @mushroom.id, day: @day } }

// The forest has a mushroom of that number, and it's in season on that day.
pub spec fn could_be_true(entry: Entry, forest: Forest) -> Bool {
  mushroom = forest.mushrooms.get(entry.mushroom) else return false
  season = mushroom.species.habit.season
  season.first <= forest.land.weather.days_since_rain(entry.day) <= season.last
}

// The first true entry for each mushroom, in the order in which they were written.
spec fn first_sightings(entries: [Entry], forest: Forest) -> [Entry] {
  last = entries.last() else return []
  earlier = first_sightings(entries[..entries.size - 1], forest)
  is_new = not earlier.any(entry => entry.mushroom == last.mushroom)
  if could_be_true(last, forest) and is_new { earlier + [last] } else { earlier }
}

// Saved entries may have been edited, so this leaves out repeats and any that couldn't be true.
pub fn read_finds(forest: Forest, entries: [Entry]) -> List<Find> {
  claim result.map(find => find.entry()) == first_sightings(entries, forest)

  // No true entry is lost, however long the notebook gets.
  claim every entry in entries {
    if could_be_true(entry, forest) {
      any find in result { find.mushroom.id == entry.mushroom }
    }
  }

  // Nothing is made up: each find is a true entry.
  claim every find in result {
    entries.has(find.entry())
      and could_be_true(find.entry(), forest)
      and find.mushroom == forest.mushrooms[find.mushroom.id]
  }

  // The finds are numbered from 1, and no mushroom counts twice.
  claim every i, find in result { find.number == i + 1 }
  claim every later in 0..result.size {
    every earlier in 0..later { result[earlier].mushroom.id != result[later].mushroom.id }
  }

  var finds = List<Find>()
  for at, entry in entries {
    invariant finds.map(find => find.entry()) == first_sightings(entries[..at], forest)

    mushroom = forest.mushrooms.get(entry.mushroom) else continue
    if not forest.is_in_season(mushroom, entry.day) { continue }
    if finds.any(find => find.mushroom.id == mushroom.id) { continue }
    finds.push(Find { number: finds.size + 1, mushroom, day: entry.day })
  }

  finds
}

// Seeing a find again leaves the finds as they were, in their order and with their first days.
pub proof fn a_second_look_is_still_one_find(forest: Forest, entries: List<Entry>, again: Entry) {
  require any find in read_finds(forest, entries) { find.mushroom.id == again.mushroom }
  claim first_sightings(entries + [again], forest) == first_sightings(entries, forest)
}

pub fn read_sightings(forest: Forest, entries: [Entry]) -> List<Sighting> {
  // No true entry is lost, and none is made up.
  claim every entry in entries {
    if could_be_true(entry, forest) {
      any sighting in result { sighting.entry() == entry }
    }
  }

  // Each has the ground and the weather as they were.
  claim every sighting in result {
    entries.has(sighting.entry())
      and could_be_true(sighting.entry(), forest)
      and sighting.mushroom == forest.mushrooms[sighting.mushroom.id]
      and sighting.conditions == forest.land.conditions(sighting.mushroom.place, sighting.day)
  }

  var sightings = List<Sighting>()
  for entry in entries {
    mushroom = forest.mushrooms.get(entry.mushroom) else continue
    if not forest.is_in_season(mushroom, entry.day) { continue }
    conditions = forest.land.conditions(mushroom.place, entry.day)
    sightings.push(Sighting { mushroom, day: entry.day, conditions })
  }

  sightings
}

// The latest day on which she saw it, if that's after she found it.
pub fn Find.last_seen(self, sightings: [Sighting]) -> Day? {
  claim every sighting in sightings {
    if sighting.mushroom.id == @mushroom.id { sighting.day <= (result else @day) }
  }

  claim if result is some(day) {
    day > @day
      and (any sighting in sightings {
        sighting.mushroom.id == @mushroom.id and sighting.day == day
      })
  }

  later = sightings.filter(sighting => sighting.mushroom.id == @mushroom.id and sighting.day > @day)
  later.map(sighting => sighting.day).max()
}

test "a repeat, an unknown mushroom and one that was out of season are all left out" {
  forest = Forest(1)
  ripe = forest.in_season_on(1)[0]
  late = forest.mushrooms.first_where(one => not forest.is_in_season(one, 1))
    else panic("all are in season")
  entries = [ripe.id, late.id, -1, 5000, ripe.id].map(id => Entry { mushroom: id, day: 1 })
  expect read_finds(forest, entries).map(find => find.mushroom) == [ripe]
}
