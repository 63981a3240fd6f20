// What the notebook can work out about a species' habit from the sightings and searches so far.
import ./finds { Entry, Find, Sighting, could_be_true, read_finds, read_sightings }
import ./forest { Forest, Mushroom, Saying }
import ./habit { Aspect, Conditions, Need, all_needs }
import ./picking { Basket, Picking, read_pickings, was_seen }
import ./search { Check, Search, are_checks_on }
import ./species { Species }
import ./squares { square_of }
import ./weather { Day, Season }

// The needs that no sighting or search has ruled out.
pub data Hunch { possible: List<Need> }

pub fn hunch_about(kind: Species, forest: Forest, sightings: [Sighting], checks: [Check]) -> Hunch {
  claim every need: Need {
    result.possible.has(need)
      == ((every sighting in sightings {
        if bears_on(sighting.mushroom.species, kind, need.aspect(), forest) {
          need.is_met(sighting.conditions)
        }
      })
        and (every check in checks {
          if bears_on(check.species, kind, :season, forest) { check.allows(need) }
        }))
  }

  // Whatever has been seen, the truth is never ruled out.
  claim every aspect: Aspect { result.possible.has(kind.habit.need(aspect)) }

  // These four don't rest on bears_on. She learns from each sighting or check of the kind itself,
  // and about the rarest from each one of a saying's companion. Nothing else rules anything out.
  claim every sighting in sightings {
    if sighting.mushroom.species == kind {
      every need in result.possible { need.is_met(sighting.conditions) }
    }
  }

  claim every sighting in sightings {
    every saying in forest.sayings {
      if kind == forest.rarest and sighting.mushroom.species == saying.companion {
        every need in result.possible {
          if need.aspect() == saying.aspect { need.is_met(sighting.conditions) }
        }
      }
    }
  }

  claim every check in checks {
    if tells_season_of(check.species, kind, forest) {
      every need in result.possible { check.allows(need) }
    }
  }

  claim every need: Need {
    result.possible.has(need)
      or (any sighting in sightings {
        not need.is_met(sighting.conditions)
          and (sighting.mushroom.species == kind
            or (kind == forest.rarest and forest.sayings.has(Saying {
              aspect: need.aspect(),
              companion: sighting.mushroom.species,
            })))
      })
      or (any check in checks {
        not check.allows(need) and tells_season_of(check.species, kind, forest)
      })
  }

  Hunch {
    possible: all_needs.filter(need => {
      sightings.all(sighting => {
        not bears_on(sighting.mushroom.species, kind, need.aspect(), forest)
          or need.is_met(sighting.conditions)
      })
        and checks.all(check => {
          check.allows(need) or not bears_on(check.species, kind, :season, forest)
        })
    }),
  }
}

// What she sees of one kind tells of that kind, and through a saying it may tell of the rarest too.
fn bears_on(seen: Species, kind: Species, aspect: Aspect, forest: Forest) -> Bool {
  seen == kind
    or (kind == forest.rarest
      and forest.sayings.any(saying => saying.aspect == aspect and saying.companion == seen))
}

pub proof fn a_sighting_never_widens_a_hunch(
  kind: Species,
  forest: Forest,
  before: List<Sighting>,
  after: List<Sighting>,
  checks: List<Check>,
) {
  require every sighting in before { after.has(sighting) }
  claim every need in hunch_about(kind, forest, after, checks).possible {
    hunch_about(kind, forest, before, checks).possible.has(need)
  }
}

// The journal only ever gains entries, so nothing that she does brings back what was ruled out.
pub proof fn an_entry_never_widens_a_hunch(
  kind: Species,
  forest: Forest,
  before: List<Entry>,
  after: List<Entry>,
  checks: List<Check>,
) {
  require every entry in before { after.has(entry) }
  claim every need in hunch_about(kind, forest, read_sightings(forest, after), checks).possible {
    hunch_about(kind, forest, read_sightings(forest, before), checks).possible.has(need)
  }
}

// A kind's seasons are just those that fit every day on which she noted one, or for the rarest, one
// of the kind that has the same season. They also have to fit whether each of those was up, on
// every day that its square was searched, unless its stalk stood there.
pub spec fn is_season_left(
  season: Season,
  kind: Species,
  forest: Forest,
  entries: [Entry],
  searches: [Search],
  basket: Basket,
) -> Bool {
  every entry in entries {
    if could_be_true(entry, forest)
        and tells_season_of(forest.mushrooms[entry.mushroom].species, kind, forest) {
      season.first <= forest.land.weather.days_since_rain(entry.day) <= season.last
        and fits_searches(season, forest.mushrooms[entry.mushroom], forest, searches, basket)
    }
  }
}

// From what's saved to what she's told. The requirement is what checks_on claims.
pub proof fn every_noted_day_counts(
  kind: Species,
  forest: Forest,
  entries: List<Entry>,
  searches: List<Search>,
  basket: Basket,
  checks: List<Check>,
) {
  require are_checks_on(checks, forest, read_finds(forest, entries), searches, basket)

  spec known = hunch_about(kind, forest, read_sightings(forest, entries), checks)
  claim every season: Season {
    known.possible.has(:season(season))
      == is_season_left(season, kind, forest, entries, searches, basket)
  }

  // Searches tell of nothing but seasons.
  spec by_sight = hunch_about(kind, forest, read_sightings(forest, entries), [])
  claim every need: Need {
    if need.aspect() != :season { known.possible.has(need) == by_sight.possible.has(need) }
  }

  spec finds = read_finds(forest, entries)
  every_search_counts(kind, forest, finds, searches, basket, checks)
  prove every season: Season {
    by_sight.possible.has(:season(season))
      == is_season_left(season, kind, forest, entries, [], basket)
  }

  prove every season: Season {
    known.possible.has(:season(season))
      == (by_sight.possible.has(:season(season)) and fits_checks(season, kind, forest, checks))
  }

  prove every entry in entries {
    if could_be_true(entry, forest) {
      any find in finds { find.mushroom == forest.mushrooms[entry.mushroom] }
    }
  }

  prove every find in finds {
    any entry in entries {
      could_be_true(entry, forest) and find.mushroom == forest.mushrooms[entry.mushroom]
    }
  }
}

proof fn every_search_counts(
  kind: Species,
  forest: Forest,
  finds: List<Find>,
  searches: List<Search>,
  basket: Basket,
  checks: List<Check>,
) {
  require are_checks_on(checks, forest, finds, searches, basket)
  claim every season: Season {
    fits_checks(season, kind, forest, checks) == (every find in finds {
      if tells_season_of(find.mushroom.species, kind, forest) {
        fits_searches(season, find.mushroom, forest, searches, basket)
      }
    })
  }
}

// She learns nothing that she couldn't see. If all that her searches met of a kind was stalks, the
// notebook says just what it would had she never searched.
pub proof fn a_stalk_rules_out_nothing(
  kind: Species,
  forest: Forest,
  finds: List<Find>,
  sightings: List<Sighting>,
  searches: List<Search>,
  basket: Basket,
  checks: List<Check>,
) {
  require are_checks_on(checks, forest, finds, searches, basket)
  require every find in finds {
    every search in searches {
      if tells_season_of(find.mushroom.species, kind, forest)
          and search.covers(square_of(find.mushroom.place)) {
        basket.has_stalk(find.mushroom, search.day)
      }
    }
  }

  claim every need: Need {
    hunch_about(kind, forest, sightings, checks).possible.has(need)
      == hunch_about(kind, forest, sightings, []).possible.has(need)
  }
}

// The journal only ever gains entries and searches, and a new picking is never older than a search.
// One on the day of a search takes nothing away, since she saw the mushroom that day.
pub proof fn a_season_stays_ruled_out(
  kind: Species,
  forest: Forest,
  before: List<Entry>,
  after: List<Entry>,
  searches_before: List<Search>,
  searches_after: List<Search>,
  picked_before: List<Picking>,
  picked_after: List<Picking>,
) {
  require every entry in before { after.has(entry) }
  require every search in searches_before { searches_after.has(search) }
  require every picking in picked_after {
    if after.has(picking.entry())
        and not (before.has(picking.entry()) and picked_before.has(picking)) {
      every search in searches_before { search.day <= picking.day }
    }
  }

  spec basket_before = read_pickings(forest, before, picked_before)
  spec basket_after = read_pickings(forest, after, picked_after)
  claim every season: Season {
    if is_season_left(season, kind, forest, after, searches_after, basket_after) {
      is_season_left(season, kind, forest, before, searches_before, basket_before)
    }
  }

  // A stalk that's new on the day of an old search was cut that very day.
  prove every mushroom in forest.mushrooms {
    every search in searches_before {
      if basket_after.has_stalk(mushroom, search.day)
          and not basket_before.has_stalk(mushroom, search.day) {
        was_seen(Picking { mushroom: mushroom.id, day: search.day }, forest, after)
      }
    }
  }
}

spec fn fits_checks(season: Season, kind: Species, forest: Forest, checks: [Check]) -> Bool {
  every check in checks {
    if tells_season_of(check.species, kind, forest) { check.allows(:season(season)) }
  }
}

spec fn fits_searches(
  season: Season,
  mushroom: Mushroom,
  forest: Forest,
  searches: [Search],
  basket: Basket,
) -> Bool {
  every search in searches {
    if search.covers(square_of(mushroom.place)) and not basket.has_stalk(mushroom, search.day) {
      forest.is_in_season(mushroom, search.day)
        == (season.first <= forest.land.weather.days_since_rain(search.day) <= season.last)
    }
  }
}

spec fn tells_season_of(seen: Species, kind: Species, forest: Forest) -> Bool {
  seen == kind
    or (kind == forest.rarest and forest.sayings.has(Saying { aspect: :season, companion: seen }))
}

pub fn Hunch.about(self, aspect: Aspect) -> List<Need> {
  claim every need: Need {
    result.has(need) == (need.aspect() == aspect and @possible.has(need))
  }

  @possible.filter(need => need.aspect() == aspect)
}

// Whether nothing has been ruled out of this aspect yet.
pub fn Hunch.is_open(self, aspect: Aspect) -> Bool {
  claim result != (any need: Need { need.aspect() == aspect and not @possible.has(need) })

  all_needs.all(need => need.aspect() != aspect or @possible.has(need))
}

pub fn Hunch.seasons(self) -> List<Season> {
  claim every season: Season { result.has(season) == @possible.has(:season(season)) }

  Season.all.filter(season => @possible.has(:season(season)))
}

pub type Prospect = up | maybe_up | not_up

pub fn Hunch.prospect(self, days_since_rain: Int) -> Prospect {
  spec could_be_up = any season: Season {
    @possible.has(:season(season)) and season.first <= days_since_rain <= season.last
  }

  spec could_be_down = any season: Season {
    @possible.has(:season(season)) and not (season.first <= days_since_rain <= season.last)
  }

  claim (result == :not_up) == not could_be_up
  claim (result == :maybe_up) == (could_be_up and could_be_down)

  seasons = @seasons()
  if not seasons.any(season => season.includes(days_since_rain)) { return :not_up }
  if seasons.all(season => season.includes(days_since_rain)) { :up } else { :maybe_up }
}

// She's never sent out for a kind that's out of season, or kept at home when it's in season.
pub proof fn a_prospect_is_never_wrong(
  mushroom: Mushroom,
  forest: Forest,
  sightings: List<Sighting>,
  checks: List<Check>,
  day: Day,
) {
  spec known = hunch_about(mushroom.species, forest, sightings, checks)
  claim known.prospect(forest.land.weather.days_since_rain(day))
    != (if forest.is_in_season(mushroom, day) { :not_up } else { :up })
}

pub fn Hunch.allows(self, aspect: Aspect, conditions: Conditions) -> Bool {
  @possible.any(need => need.aspect() == aspect and need.is_met(conditions))
}

// Whether the kind might grow in such a place, once the weather is right.
pub fn Hunch.fits_place(self, conditions: Conditions) -> Bool {
  claim result
    == (conditions.roots.any(kind => @possible.has(:tree(kind)))
      and @possible.has(:slope(conditions.ground.slope))
      and @possible.has(:dampness(conditions.ground.dampness)))

  @allows(:tree, conditions) and @allows(:slope, conditions) and @allows(:dampness, conditions)
}

pub fn Hunch.says_where(self) -> Bool {
  not (@is_open(:tree) and @is_open(:slope) and @is_open(:dampness))
}
