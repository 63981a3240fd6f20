// What the notebook can work out about a species' habit from the sightings and searches so far.
import ./finds { Entry, Sighting, read_sightings }
import ./forest { Forest, Mushroom, Saying }
import ./habit { Aspect, Conditions, Need, all_needs }
import ./search { Check }
import ./species { Species }
import ./weather { Day, Season }

// The needs that no sighting or search has ruled out.
pub data Hunch { possible: List<Need> }

pub fn Hunch.about(self, aspect: Aspect) -> List<Need> {
  claim every need: Need {
    result.has(need) == (need.aspect() == aspect and @possible.has(need))
  }

  @possible.filter(need => need.aspect() == aspect)
}

// Whether nothing has been ruled out of this aspect yet.
pub fn Hunch.is_open(self, aspect: Aspect) -> Bool {
  claim result != (any need: Need { need.aspect() == aspect and not @possible.has(need) })

  all_needs.all(need => need.aspect() != aspect or @possible.has(need))
}

pub fn Hunch.says_where(self) -> Bool {
  not (@is_open(:tree) and @is_open(:slope) and @is_open(:dampness))
}

pub fn Hunch.allows(self, aspect: Aspect, conditions: Conditions) -> Bool {
  @possible.any(need => need.aspect() == aspect and need.is_met(conditions))
}

// Whether the kind might grow in such a place, once the weather is right.
pub fn Hunch.fits_place(self, conditions: Conditions) -> Bool {
  claim result
    == (conditions.roots.any(kind => @possible.has(:tree(kind)))
      and @possible.has(:slope(conditions.ground.slope))
      and @possible.has(:dampness(conditions.ground.dampness)))

  @allows(:tree, conditions) and @allows(:slope, conditions) and @allows(:dampness, conditions)
}

pub fn Hunch.seasons(self) -> List<Season> {
  claim every season: Season { result.has(season) == @possible.has(:season(season)) }

  Season.all.filter(season => @possible.has(:season(season)))
}

pub type Prospect = up | maybe_up | not_up

pub fn Hunch.prospect(self, days_since_rain: Int) -> Prospect {
  spec could_be_up = any season: Season {
    @possible.has(:season(season)) and season.first <= days_since_rain <= season.last
  }

  spec could_be_down = any season: Season {
    @possible.has(:season(season)) and not (season.first <= days_since_rain <= season.last)
  }

  claim (result == :not_up) == not could_be_up
  claim (result == :maybe_up) == (could_be_up and could_be_down)

  seasons = @seasons()
  if not seasons.any(season => season.includes(days_since_rain)) { return :not_up }
  if seasons.all(season => season.includes(days_since_rain)) { :up } else { :maybe_up }
}

pub fn hunch_about(kind: Species, forest: Forest, sightings: [Sighting], checks: [Check]) -> Hunch {
  claim every need: Need {
    result.possible.has(need)
      == ((every sighting in sightings {
        if bears_on(sighting.mushroom.species, kind, need.aspect(), forest) {
          need.is_met(sighting.conditions)
        }
      })
        and (every check in checks {
          if bears_on(check.species, kind, :season, forest) { check.allows(need) }
        }))
  }

  // Whatever has been seen, the truth is never ruled out.
  claim every aspect: Aspect { result.possible.has(kind.habit.need(aspect)) }

  // These four don't rest on bears_on. She learns from each sighting or check of the kind itself,
  // and about the rarest from each one of a saying's companion. Nothing else rules anything out.
  claim every sighting in sightings {
    if sighting.mushroom.species == kind {
      every need in result.possible { need.is_met(sighting.conditions) }
    }
  }

  claim every sighting in sightings {
    every saying in forest.sayings {
      if kind == forest.rarest and sighting.mushroom.species == saying.companion {
        every need in result.possible {
          if need.aspect() == saying.aspect { need.is_met(sighting.conditions) }
        }
      }
    }
  }

  claim every check in checks {
    if tells_season_of(check.species, kind, forest) {
      every need in result.possible { check.allows(need) }
    }
  }

  claim every need: Need {
    result.possible.has(need)
      or (any sighting in sightings {
        not need.is_met(sighting.conditions)
          and (sighting.mushroom.species == kind
            or (kind == forest.rarest and forest.sayings.has(Saying {
              aspect: need.aspect(),
              companion: sighting.mushroom.species,
            })))
      })
      or (any check in checks {
        not check.allows(need) and tells_season_of(check.species, kind, forest)
      })
  }

  Hunch {
    possible: all_needs.filter(need => {
      sightings.all(sighting => {
        not bears_on(sighting.mushroom.species, kind, need.aspect(), forest)
          or need.is_met(sighting.conditions)
      })
        and checks.all(check => {
          check.allows(need) or not bears_on(check.species, kind, :season, forest)
        })
    }),
  }
}

// What she sees of one kind tells of that kind, and through a saying it may tell of the rarest too.
fn bears_on(seen: Species, kind: Species, aspect: Aspect, forest: Forest) -> Bool {
  seen == kind
    or (kind == forest.rarest
      and forest.sayings.any(saying => saying.aspect == aspect and saying.companion == seen))
}

// The claims use this in place of bears_on, so that they'd catch a slip in that.
pub spec fn tells_season_of(seen: Species, kind: Species, forest: Forest) -> Bool {
  seen == kind
    or (kind == forest.rarest and forest.sayings.has(Saying { aspect: :season, companion: seen }))
}

pub proof fn a_sighting_never_widens_a_hunch(
  kind: Species,
  forest: Forest,
  before: List<Sighting>,
  after: List<Sighting>,
  checks: List<Check>,
) {
  require every sighting in before { after.has(sighting) }
  claim every need in hunch_about(kind, forest, after, checks).possible {
    hunch_about(kind, forest, before, checks).possible.has(need)
  }
}

// The journal only ever gains entries, so nothing that she does brings back what was ruled out.
pub proof fn an_entry_never_widens_a_hunch(
  kind: Species,
  forest: Forest,
  before: List<Entry>,
  after: List<Entry>,
  checks: List<Check>,
) {
  require every entry in before { after.has(entry) }
  claim every need in hunch_about(kind, forest, read_sightings(forest, after), checks).possible {
    hunch_about(kind, forest, read_sightings(forest, before), checks).possible.has(need)
  }
}

// She's never sent out for a kind that's out of season, or kept at home when it's in season.
pub proof fn a_prospect_is_never_wrong(
  mushroom: Mushroom,
  forest: Forest,
  sightings: List<Sighting>,
  checks: List<Check>,
  day: Day,
) {
  spec known = hunch_about(mushroom.species, forest, sightings, checks)
  claim known.prospect(forest.land.weather.days_since_rain(day))
    != (if forest.is_in_season(mushroom, day) { :not_up } else { :up })
}
