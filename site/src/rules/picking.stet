// The mushrooms that the walker has picked, and the stalks that they leave until it rains.
import json { Json }
import ./finds { Entry, could_be_true, read_finds }
import ./forest { Forest, Mushroom }
import ./weather { Day, Weather }

// This is all that's saved of a picking.
pub data Picking { mushroom: Int, day: Day }
pub Picking is Json

// The entry for seeing that mushroom on that day, without which the picking doesn't count.
pub fn Picking.entry(self) -> Entry { Entry { mushroom: @mushroom, day: @day } }

// Each picking that counts in one forest.
pub type Basket { weather: Weather, pub readonly pickings: Set<Picking> }

// The notebook has that mushroom as seen on that day.
pub spec fn was_seen(picking: Picking, forest: Forest, entries: [Entry]) -> Bool {
  entries.has(picking.entry()) and could_be_true(picking.entry(), forest)
}

// It doesn't rain after the first day, up to and including the last.
spec fn stays_dry(weather: Weather, first: Day, last: Day) -> Bool {
  first <= last
    and (every day: Day {
      if first < day <= last { weather.days_since_rain(day) > 0 }
    })
}

proof fn dry_days_are_counted(weather: Weather, first: Day, last: Day) {
  claim stays_dry(weather, first, last) == (last - weather.days_since_rain(last) <= first <= last)

  if first < last { dry_days_are_counted(weather, first, last - 1) }
}

// The rule, in terms of what's saved: she has picked it, and it hasn't rained since.
pub spec fn stalk_stands(
  id: Int,
  day: Day,
  forest: Forest,
  entries: [Entry],
  saved: [Picking],
) -> Bool {
  any picking in saved {
    picking.mushroom == id
      and was_seen(picking, forest, entries)
      and stays_dry(forest.land.weather, picking.day, day)
  }
}

// Saved pickings may have been edited, and may be in any order.
pub fn read_pickings(forest: Forest, entries: [Entry], saved: [Picking]) -> Basket {
  // Each counts once, unless she didn't see it that day or it was already picked.
  claim every picking: Picking {
    result.pickings.has(picking)
      == (saved.has(picking)
        and was_seen(picking, forest, entries)
        and not (any earlier in saved {
          earlier.mushroom == picking.mushroom
            and earlier.day < picking.day
            and was_seen(earlier, forest, entries)
            and stays_dry(forest.land.weather, earlier.day, picking.day)
        }))
  }

  claim every mushroom: Mushroom {
    every day: Day {
      result.has_stalk(mushroom, day) == stalk_stands(mushroom.id, day, forest, entries, saved)
    }
  }

  (weather, noted) = (forest.land.weather, Set.of(entries))
  seen = Set.of(saved).filter(picking => {
    mushroom = forest.mushrooms.get(picking.mushroom) else return false
    noted.has(picking.entry()) and forest.is_in_season(mushroom, picking.day)
  })

  prove every picking: Picking {
    seen.has(picking) == (saved.has(picking) and was_seen(picking, forest, entries))
  }

  Basket { weather, pickings: without_repeats(seen, weather) }
}

// Leaves out each picking of a mushroom that was already picked then, which changes no stalk.
fn without_repeats(pickings: Set<Picking>, weather: Weather) -> Set<Picking> {
  claim every picking: Picking {
    result.has(picking)
      == (pickings.has(picking)
        and not (any earlier in pickings {
          earlier.mushroom == picking.mushroom
            and earlier.day < picking.day
            and stays_dry(weather, earlier.day, picking.day)
        }))
  }

  claim every picking in pickings {
    every day: Day {
      if stays_dry(weather, picking.day, day) {
        any kept in result {
          kept.mushroom == picking.mushroom and stays_dry(weather, kept.day, day)
        }
      }
    }
  }

  pickings.filter(
    picking => first_since_rain(picking.mushroom, picking.day, weather, pickings) == picking.day
  )
}

// The first day on which a mushroom was picked, from the latest rain up to this day.
fn first_since_rain(id: Int, day: Day, weather: Weather, pickings: Set<Picking>) -> Day? {
  claim if result is some(first) {
    pickings.has(Picking { mushroom: id, day: first }) and stays_dry(weather, first, day)
  }

  claim every picking in pickings {
    if picking.mushroom == id and stays_dry(weather, picking.day, day) {
      result is some(first) and first <= picking.day
    }
  }

  prove every first: Day {
    stays_dry(weather, first, day) == (day - weather.days_since_rain(day) <= first <= day)
  } by {
    dry_days_are_counted(weather, first, day)
  }

  for earlier in max(day - weather.days_since_rain(day), 1)..=day {
    if pickings.has(Picking { mushroom: id, day: earlier }) { return earlier }
  }

  none
}

pub fn Basket.has_stalk(self, mushroom: Mushroom, day: Day) -> Bool {
  claim result == (any picking in @pickings {
    picking.mushroom == mushroom.id and stays_dry(@weather, picking.day, day)
  })

  first_since_rain(mushroom.id, day, @weather, @pickings) is not none
}

// The mushrooms that are up on a day, which the page draws and she can choose, from north to south.
pub fn Basket.left_up(self, forest: Forest, day: Day) -> List<Mushroom> {
  claim every mushroom: Mushroom {
    result.has(mushroom)
      == (forest.mushrooms.has(mushroom)
        and forest.is_in_season(mushroom, day)
        and not @has_stalk(mushroom, day))
  }

  forest.in_season_on(day).filter(mushroom => not @has_stalk(mushroom, day))
}

pub fn Basket.stalks(self, forest: Forest, day: Day) -> List<Mushroom> {
  claim every mushroom: Mushroom {
    result.has(mushroom) == (forest.mushrooms.has(mushroom) and @has_stalk(mushroom, day))
  }

  forest.mushrooms.filter(mushroom => @has_stalk(mushroom, day))
}

// She never sees a stalk where she hasn't named a mushroom, and the basket has only her finds.
pub proof fn only_a_named_mushroom_is_picked(
  forest: Forest,
  entries: List<Entry>,
  saved: List<Picking>,
  day: Day,
) {
  spec basket = read_pickings(forest, entries, saved)
  spec finds = read_finds(forest, entries)
  claim every picking in basket.pickings {
    any find in finds { find.mushroom.id == picking.mushroom }
  }

  claim every mushroom in basket.stalks(forest, day) {
    any find in finds { find.mushroom.id == mushroom.id }
  }
}

// However many others she picks, one that's up again has had a rainy day since she picked it.
pub proof fn it_never_comes_back_before_the_rain(
  forest: Forest,
  entries: List<Entry>,
  saved: List<Picking>,
  picking: Picking,
  day: Day,
) {
  require saved.has(picking) and was_seen(picking, forest, entries) and picking.day <= day
  require read_pickings(forest, entries, saved)
    .left_up(forest, day)
    .has(forest.mushrooms[picking.mushroom])
  claim any rainy: Day {
    picking.day < rainy <= day and forest.land.weather.days_since_rain(rainy) == 0
  }
}
