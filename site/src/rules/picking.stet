// The mushrooms that the walker has picked, and the stalks that they leave until it rains.
import ./finds { Entry, could_be_true }
import ./forest { Forest, Mushroom }
import ./weather { Day, Weather }

// Each picking that counts in one forest.
pub type Basket { weather: Weather, pub readonly pickings: Set<Entry> }

// The notebook has that mushroom as seen on that day.
pub spec fn was_seen(picking: Entry, forest: Forest, entries: [Entry]) -> Bool {
  entries.has(picking) and could_be_true(picking, forest)
}

// It doesn't rain after the first day, up to and including the last.
spec fn stays_dry(weather: Weather, first: Day, last: Day) -> Bool {
  first <= last
    and (every day: Day {
      if first < day <= last { weather.days_since_rain(day) > 0 }
    })
}

// The rule, in terms of what's saved: she has picked it, and it hasn't rained since.
pub spec fn stalk_stands(
  id: Int,
  day: Day,
  forest: Forest,
  entries: [Entry],
  saved: [Entry],
) -> Bool {
  any picking in saved {
    picking.mushroom == id
      and was_seen(picking, forest, entries)
      and stays_dry(forest.land.weather, picking.day, day)
  }
}

// Saved pickings may have been edited, and may be in any order.
pub fn read_pickings(forest: Forest, entries: [Entry], saved: [Entry]) -> Basket {
  // Each counts once, unless she didn't see it that day or it was already picked.
  claim every picking: Entry {
    result.pickings.has(picking)
      == (saved.has(picking)
        and was_seen(picking, forest, entries)
        and not (any earlier in saved {
          earlier.mushroom == picking.mushroom
            and earlier.day < picking.day
            and was_seen(earlier, forest, entries)
            and stays_dry(forest.land.weather, earlier.day, picking.day)
        }))
  }

  claim every mushroom: Mushroom {
    every day: Day {
      result.has_stalk(mushroom, day) == stalk_stands(mushroom.id, day, forest, entries, saved)
    }
  }

  (weather, noted) = (forest.land.weather, Set.of(entries))
  seen = Set.of(saved).filter(picking => {
    mushroom = forest.mushrooms.get(picking.mushroom) else return false
    noted.has(picking) and forest.is_up(mushroom, picking.day)
  })

  pickings = seen.filter(picking => {
    first_since_rain(picking.mushroom, picking.day, weather, seen) == picking.day
  })

  Basket { weather, pickings }
}

// The first day on which a mushroom was picked, from the latest rain up to this day.
fn first_since_rain(id: Int, day: Day, weather: Weather, pickings: Set<Entry>) -> Day? {
  for earlier in max(day - weather.days_since_rain(day), 1)..=day {
    if pickings.has(Entry { mushroom: id, day: earlier }) { return earlier }
  }

  none
}

pub fn Basket.has_stalk(self, mushroom: Mushroom, day: Day) -> Bool {
  first_since_rain(mushroom.id, day, @weather, @pickings) is not none
}

// The mushrooms that she can choose on a day, from north to south.
pub fn Basket.left_up(self, forest: Forest, day: Day) -> List<Mushroom> {
  claim every mushroom: Mushroom {
    result.has(mushroom)
      == (forest.mushrooms.has(mushroom)
        and forest.is_up(mushroom, day)
        and not @has_stalk(mushroom, day))
  }

  forest.up_on(day).filter(mushroom => not @has_stalk(mushroom, day))
}

pub fn Basket.stalks(self, forest: Forest, day: Day) -> List<Mushroom> {
  claim every mushroom: Mushroom {
    result.has(mushroom) == (forest.mushrooms.has(mushroom) and @has_stalk(mushroom, day))
  }

  forest.mushrooms.filter(mushroom => @has_stalk(mushroom, day))
}
