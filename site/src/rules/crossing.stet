// The squares in which there's nothing left to find of a kind.
import ./finds { Entry, Find, Sighting, could_be_true, read_entries, read_sightings }
import ./forest { Forest, Mushroom }
import ./hunch { an_entry_never_widens_a_hunch, hunch_about, hunch_from, likely_squares }
import ./search { Search, Searched, checks_on, read_searches }
import ./species { Species }
import ./squares { Square, square_of }
import ./weather { Flush }

pub fn crossed_off(
  kind: Species,
  forest: Forest,
  finds: [Find],
  sightings: [Sighting],
  searched: Searched,
) -> Set<Square> {
  // She's never told that there's nothing more in a square that has one still to name.
  claim every mushroom in forest.mushrooms {
    if mushroom.species == kind and result.has(square_of(mushroom.place)) {
      any find in finds { find.mushroom.id == mushroom.id }
    }
  }

  spec known = hunch_about(kind, forest, sightings, checks_on(finds, searched))
  claim every square: Square {
    result.has(square) == (every flush: Flush {
      if known.possible.has(:flush(flush)) {
        any days in flush.first..=flush.last {
          searched.has((square, days)) and not is_held_open(square, days, kind, forest, finds)
        }
      }
    })
  }

  seasons = hunch_about(kind, forest, sightings, checks_on(finds, searched)).seasons()
  cleared = cleared_for(kind, forest, finds, searched)
  Set.of(cleared.map(((square, _)) => square))
    .filter(square => seasons.all(season => is_cleared_in(season, square, cleared)))
}

// A mushroom is up there that she hasn't named, and from above it could be this kind.
spec fn is_held_open(
  square: Square,
  days: Int,
  kind: Species,
  forest: Forest,
  finds: [Find],
) -> Bool {
  any mushroom in forest.mushrooms {
    square_of(mushroom.place) == square
      and mushroom.species.look.top == kind.look.top
      and mushroom.species.habit.flush.first <= days <= mushroom.species.habit.flush.last
      and (every find in finds { find.mushroom.id != mushroom.id })
  }
}

fn cleared_for(kind: Species, forest: Forest, finds: [Find], searched: Searched) -> Searched {
  claim every square: Square {
    every days: Int {
      result.has((square, days))
        == (searched.has((square, days)) and not is_held_open(square, days, kind, forest, finds))
    }
  }

  lookalikes = forest.mushrooms.filter(mushroom => {
    mushroom.species.look.top == kind.look.top
      and not finds.any(find => find.mushroom.id == mushroom.id)
  })

  searched.filter(((square, days)) => not lookalikes.any(mushroom => {
    square_of(mushroom.place) == square and mushroom.species.habit.flush.is_up(days)
  }))
}

fn is_cleared_in(season: Flush, square: Square, cleared: Searched) -> Bool {
  claim result == (any days in season.first..=season.last { cleared.has((square, days)) })

  for days in season.first..=season.last {
    if cleared.has((square, days)) { return true }
  }

  false
}

// How many in a hundred of the likely squares are crossed off, rounded down.
pub fn percent_searched(likely: Set<Square>, crossed: Set<Square>) -> Int {
  spec done = likely.count(square => crossed.has(square))
  claim if likely.size > 0 {
    result * likely.size <= 100 * done < (result + 1) * likely.size
  }

  claim (result == 100) == (likely.size > 0 and (every square in likely { crossed.has(square) }))

  if likely.is_empty() { return 0 }
  100 * likely.count(square => crossed.has(square)) / likely.size
}

// What the page makes of a saved notebook.
spec fn crossed_from(
  kind: Species,
  forest: Forest,
  entries: List<Entry>,
  searches: List<Search>,
) -> Set<Square> {
  crossed_off(
    kind,
    forest,
    read_entries(forest, entries),
    read_sightings(forest, entries),
    read_searches(forest.land.weather, searches),
  )
}

// The journal only ever gains entries and searches, so nothing that she does opens a square again.
pub proof fn a_square_stays_crossed_off(
  kind: Species,
  forest: Forest,
  before: List<Entry>,
  after: List<Entry>,
  searches_before: List<Search>,
  searches_after: List<Search>,
) {
  require every entry in before { after.has(entry) }
  require every search in searches_before { searches_after.has(search) }
  claim every square: Square {
    if crossed_from(kind, forest, before, searches_before).has(square) {
      crossed_from(kind, forest, after, searches_after).has(square)
    }
  }

  an_entry_never_widens_a_hunch(kind, forest, before, after, searches_before, searches_after)
}

// When the caption says that she has named every one, each is in her saved notebook.
pub proof fn searching_it_all_names_every_one(
  kind: Species,
  forest: Forest,
  entries: List<Entry>,
  searches: List<Search>,
) {
  spec likely = likely_squares(kind, forest, read_sightings(forest, entries))
  claim if percent_searched(likely, crossed_from(kind, forest, entries, searches)) == 100 {
    every mushroom in forest.mushrooms {
      if mushroom.species == kind {
        any entry in entries {
          entry.mushroom == mushroom.id and could_be_true(entry, forest)
        }
      }
    }
  }
}
