// The squares in which there's nothing left to find of a kind.
import ./finds { Entry, Find, Sighting, could_be_true, read_finds, read_sightings }
import ./forest { Forest, Mushroom }
import ./hunch { hunch_about }
import ./journal { Notebook }
import ./picking { Basket, read_pickings }
import ./search { Check, Search, Searched, are_checks_on, sums_up }
import ./seasons { a_season_stays_ruled_out, every_noted_day_counts, is_season_left }
import ./shading { likely_squares }
import ./species { Species }
import ./squares { Square, square_of }
import ./weather { Season }

pub fn crossed_off(
  kind: Species,
  forest: Forest,
  finds: [Find],
  sightings: [Sighting],
  checks: [Check],
  searched: Searched,
) -> Set<Square> {
  // She's never told that there's nothing more in a square that has one still to name.
  claim every mushroom in forest.mushrooms {
    if mushroom.species == kind and result.has(square_of(mushroom.place)) {
      any find in finds { find.mushroom.id == mushroom.id }
    }
  }

  spec known = hunch_about(kind, forest, sightings, checks)
  claim every square: Square {
    result.has(square) == (every season: Season {
      if known.possible.has(:season(season)) {
        is_cleared_in(season, square, kind, forest, finds, searched)
      }
    })
  }

  seasons = hunch_about(kind, forest, sightings, checks).seasons()
  cleared = cleared_for(kind, forest, finds, searched)
  prove seasons.has(kind.habit.season)
  prove every square: Square {
    every season: Season {
      has_day_in(season, square, cleared)
        == is_cleared_in(season, square, kind, forest, finds, searched)
    }
  }

  in_every_season(seasons, cleared)
}

spec fn is_cleared_in(
  season: Season,
  square: Square,
  kind: Species,
  forest: Forest,
  finds: [Find],
  searched: Searched,
) -> Bool {
  any dry_days in season.first..=season.last {
    searched.has((square, dry_days))
      and not is_held_open(square, dry_days, kind, forest.mushrooms, finds)
  }
}

// A mushroom is up there that she hasn't named, and from above it could be this kind.
spec fn is_held_open(
  square: Square,
  dry_days: Int,
  kind: Species,
  mushrooms: [Mushroom],
  finds: [Find],
) -> Bool {
  any mushroom in mushrooms {
    square_of(mushroom.place) == square
      and mushroom.species.look.top == kind.look.top
      and mushroom.species.habit.season.first <= dry_days <= mushroom.species.habit.season.last
      and (every find in finds { find.mushroom.id != mushroom.id })
  }
}

fn cleared_for(kind: Species, forest: Forest, finds: [Find], searched: Searched) -> Searched {
  claim every square: Square {
    every dry_days: Int {
      result.has((square, dry_days))
        == (searched.has((square, dry_days))
          and not is_held_open(square, dry_days, kind, forest.mushrooms, finds))
    }
  }

  var cleared = copy searched
  for at, mushroom in forest.mushrooms {
    // What's open is what the mushrooms so far hold open.
    invariant every square: Square {
      every dry_days: Int {
        cleared.has((square, dry_days))
          == (searched.has((square, dry_days))
            and not is_held_open(square, dry_days, kind, forest.mushrooms[..at], finds))
      }
    }

    if mushroom.species.look.top != kind.look.top { continue }
    if finds.any(find => find.mushroom.id == mushroom.id) { continue }
    reopen(edit cleared, square_of(mushroom.place), mushroom.species.habit.season)
  }

  cleared
}

fn reopen(edit cleared: Searched, held: Square, season: Season) {
  claim every square: Square {
    every dry_days: Int {
      cleared.has((square, dry_days))
        == ((old cleared).has((square, dry_days))
          and not (square == held and season.first <= dry_days <= season.last))
    }
  }

  for dry_days in season.first..=season.last { cleared.swap_remove((held, dry_days)) }
}

fn in_every_season(seasons: [Season], cleared: Searched) -> Set<Square> {
  require not seasons.is_empty()
  claim every square: Square {
    result.has(square) == (every season in seasons { has_day_in(season, square, cleared) })
  }

  on_some_day = Set.of(cleared.keys().map(((square, _)) => square))
  prove every square: Square {
    if has_day_in(seasons[0], square, cleared) { on_some_day.has(square) }
  }

  on_some_day.filter(square => seasons.all(season => has_day_in(season, square, cleared)))
}

fn has_day_in(season: Season, square: Square, cleared: Searched) -> Bool {
  claim result == (any dry_days in season.first..=season.last { cleared.has((square, dry_days)) })

  for dry_days in season.first..=season.last {
    if cleared.has((square, dry_days)) { return true }
  }

  false
}

// How many in a hundred of the likely squares are crossed off, rounded down.
pub fn percent_searched(likely: Set<Square>, crossed: Set<Square>) -> Int {
  spec done = likely.count(square => crossed.has(square))
  claim if likely.size > 0 {
    result * likely.size <= 100 * done < (result + 1) * likely.size
  }

  claim (result == 100) == (likely.size > 0 and (every square in likely { crossed.has(square) }))

  if likely.is_empty() { return 0 }
  100 * likely.count(square => crossed.has(square)) / likely.size
}

// The rule, in terms of what's saved. For each of the kind's remaining seasons, some search on a
// day in that season covered the square, and all that was up in it and looks like the kind is
// named.
spec fn is_crossed_off(
  square: Square,
  kind: Species,
  forest: Forest,
  entries: [Entry],
  searches: [Search],
  basket: Basket,
) -> Bool {
  every season: Season {
    if is_season_left(season, kind, forest, entries, searches, basket) {
      has_search_in(season, square, kind, forest, entries, searches)
    }
  }
}

spec fn has_search_in(
  season: Season,
  square: Square,
  kind: Species,
  forest: Forest,
  entries: [Entry],
  searches: [Search],
) -> Bool {
  any search in searches {
    search.covers(square)
      and season.includes(forest.land.weather.days_since_rain(search.day))
      and (every mushroom in forest.mushrooms {
        if square_of(mushroom.place) == square
            and mushroom.species.look.top == kind.look.top
            and forest.is_in_season(mushroom, search.day) {
          is_named(mushroom, forest, entries)
        }
      })
  }
}

spec fn is_named(mushroom: Mushroom, forest: Forest, entries: [Entry]) -> Bool {
  any entry in entries {
    entry.mushroom == mushroom.id and could_be_true(entry, forest)
  }
}

// From what's saved to what's hatched. The requirements are what read_searches and checks_on claim.
pub proof fn every_search_counts_afresh(
  kind: Species,
  forest: Forest,
  entries: List<Entry>,
  searches: List<Search>,
  basket: Basket,
  searched: Searched,
  checks: List<Check>,
) {
  require sums_up(searched, forest.land.weather, searches)
  require are_checks_on(checks, forest, read_finds(forest, entries), searches, basket)

  spec finds = read_finds(forest, entries)
  spec sightings = read_sightings(forest, entries)
  claim if crossed_off(kind, forest, finds, sightings, checks, searched) returns crossed {
    every square: Square {
      crossed.has(square) == is_crossed_off(square, kind, forest, entries, searches, basket)
    }
  }

  every_noted_day_counts(kind, forest, entries, searches, basket, checks)
  prove every mushroom in forest.mushrooms {
    is_named(mushroom, forest, entries) == (any find in finds { find.mushroom.id == mushroom.id })
  }

  prove every square: Square {
    every search in searches {
      if search.covers(square) {
        searched.has((square, forest.land.weather.days_since_rain(search.day)))
      }
    }
  }

  prove every square: Square {
    every season: Season {
      is_cleared_in(season, square, kind, forest, finds, searched)
        == has_search_in(season, square, kind, forest, entries, searches)
    }
  }
}

// Nothing that she does opens a square again. The requirement is what Journal claims of every
// change.
pub proof fn a_square_stays_crossed_off(
  square: Square,
  kind: Species,
  forest: Forest,
  before: Notebook,
  after: Notebook,
) {
  require after.has_grown_from(before)

  spec basket_before = read_pickings(forest, before.entries, before.pickings)
  spec basket_after = read_pickings(forest, after.entries, after.pickings)
  claim if is_crossed_off(square, kind, forest, before.entries, before.searches, basket_before) {
    is_crossed_off(square, kind, forest, after.entries, after.searches, basket_after)
  }

  a_season_stays_ruled_out(kind, forest, before, after)
  prove every season: Season {
    if has_search_in(season, square, kind, forest, before.entries, before.searches) {
      has_search_in(season, square, kind, forest, after.entries, after.searches)
    }
  }
}

// When the caption says that she has named every one, she has.
pub proof fn searching_it_all_names_every_one(
  kind: Species,
  forest: Forest,
  finds: List<Find>,
  sightings: List<Sighting>,
  checks: List<Check>,
  searched: Searched,
) {
  claim if crossed_off(kind, forest, finds, sightings, checks, searched) returns crossed {
    if percent_searched(likely_squares(kind, forest, sightings), crossed) == 100 {
      every mushroom in forest.mushrooms {
        if mushroom.species == kind {
          any find in finds { find.mushroom.id == mushroom.id }
        }
      }
    }
  }
}
