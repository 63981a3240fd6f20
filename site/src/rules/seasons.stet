// Which seasons are left to a kind, in terms of what's saved, and the proofs that its hunch agrees.
// Nothing here runs.
import ./finds { Entry, Find, Sighting, could_be_true, read_finds, read_sightings }
import ./forest { Forest, Mushroom }
import ./hunch { hunch_about, tells_season_of }
import ./journal { Notebook }
import ./picking { Basket, Picking, read_pickings, was_seen }
import ./search { Check, Search, are_checks_on }
import ./species { Species }
import ./squares { square_of }
import ./weather { Season }
import ./habit { Need }

// A kind's seasons are just those that fit every day on which she noted one, or for the rarest, one
// of the kind that has the same season. They also have to fit whether each of those was up, on
// every day that its square was searched, unless its stalk stood there.
pub spec fn is_season_left(
  season: Season,
  kind: Species,
  forest: Forest,
  entries: [Entry],
  searches: [Search],
  basket: Basket,
) -> Bool {
  every entry in entries {
    if could_be_true(entry, forest)
        and tells_season_of(forest.mushrooms[entry.mushroom].species, kind, forest) {
      season.first <= forest.land.weather.days_since_rain(entry.day) <= season.last
        and fits_searches(season, forest.mushrooms[entry.mushroom], forest, searches, basket)
    }
  }
}

spec fn fits_searches(
  season: Season,
  mushroom: Mushroom,
  forest: Forest,
  searches: [Search],
  basket: Basket,
) -> Bool {
  every search in searches {
    if search.covers(square_of(mushroom.place)) and not basket.has_stalk(mushroom, search.day) {
      forest.is_in_season(mushroom, search.day)
        == (season.first <= forest.land.weather.days_since_rain(search.day) <= season.last)
    }
  }
}

// From what's saved to what she's told. The requirement is what checks_on claims.
pub proof fn every_noted_day_counts(
  kind: Species,
  forest: Forest,
  entries: List<Entry>,
  searches: List<Search>,
  basket: Basket,
  checks: List<Check>,
) {
  require are_checks_on(checks, forest, read_finds(forest, entries), searches, basket)

  spec known = hunch_about(kind, forest, read_sightings(forest, entries), checks)
  claim every season: Season {
    known.possible.has(:season(season))
      == is_season_left(season, kind, forest, entries, searches, basket)
  }

  // Searches tell of nothing but seasons.
  spec by_sight = hunch_about(kind, forest, read_sightings(forest, entries), [])
  claim every need: Need {
    if need.aspect() != :season { known.possible.has(need) == by_sight.possible.has(need) }
  }

  spec finds = read_finds(forest, entries)
  every_search_counts(kind, forest, finds, searches, basket, checks)
  prove every season: Season {
    by_sight.possible.has(:season(season))
      == is_season_left(season, kind, forest, entries, [], basket)
  }

  prove every season: Season {
    known.possible.has(:season(season))
      == (by_sight.possible.has(:season(season)) and fits_checks(season, kind, forest, checks))
  }

  prove every entry in entries {
    if could_be_true(entry, forest) {
      any find in finds { find.mushroom == forest.mushrooms[entry.mushroom] }
    }
  }

  prove every find in finds {
    any entry in entries {
      could_be_true(entry, forest) and find.mushroom == forest.mushrooms[entry.mushroom]
    }
  }
}

proof fn every_search_counts(
  kind: Species,
  forest: Forest,
  finds: List<Find>,
  searches: List<Search>,
  basket: Basket,
  checks: List<Check>,
) {
  require are_checks_on(checks, forest, finds, searches, basket)
  claim every season: Season {
    fits_checks(season, kind, forest, checks) == (every find in finds {
      if tells_season_of(find.mushroom.species, kind, forest) {
        fits_searches(season, find.mushroom, forest, searches, basket)
      }
    })
  }
}

spec fn fits_checks(season: Season, kind: Species, forest: Forest, checks: [Check]) -> Bool {
  every check in checks {
    if tells_season_of(check.species, kind, forest) { check.allows(:season(season)) }
  }
}

// She learns nothing that she couldn't see. If all that her searches met of a kind was stalks, the
// notebook says just what it would had she never searched.
pub proof fn a_stalk_rules_out_nothing(
  kind: Species,
  forest: Forest,
  finds: List<Find>,
  sightings: List<Sighting>,
  searches: List<Search>,
  basket: Basket,
  checks: List<Check>,
) {
  require are_checks_on(checks, forest, finds, searches, basket)
  require every find in finds {
    every search in searches {
      if tells_season_of(find.mushroom.species, kind, forest)
          and search.covers(square_of(find.mushroom.place)) {
        basket.has_stalk(find.mushroom, search.day)
      }
    }
  }

  claim every need: Need {
    hunch_about(kind, forest, sightings, checks).possible.has(need)
      == hunch_about(kind, forest, sightings, []).possible.has(need)
  }
}

// Nothing that she does brings a season back. The requirement is what Journal claims of every
// change.
pub proof fn a_season_stays_ruled_out(
  kind: Species,
  forest: Forest,
  before: Notebook,
  after: Notebook,
) {
  require after.has_grown_from(before)

  spec basket_before = read_pickings(forest, before.entries, before.pickings)
  spec basket_after = read_pickings(forest, after.entries, after.pickings)
  claim every season: Season {
    if is_season_left(season, kind, forest, after.entries, after.searches, basket_after) {
      is_season_left(season, kind, forest, before.entries, before.searches, basket_before)
    }
  }

  // A stalk that's new on the day of an old search was cut that very day. So it takes nothing away,
  // since she saw the mushroom then.
  prove every mushroom in forest.mushrooms {
    every search in before.searches {
      if basket_after.has_stalk(mushroom, search.day)
          and not basket_before.has_stalk(mushroom, search.day) {
        was_seen(Picking { mushroom: mushroom.id, day: search.day }, forest, after.entries)
      }
    }
  }
}
