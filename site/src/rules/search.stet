// Searching the ground.
import json { Json }
import ./finds { Find }
import ./forest { Forest, Mushroom }
import ./habit { Need }
import ./picking { Basket }
import ./place { Place }
import ./species { Species }
import ./squares { Square, is_on_map, square_of, square_underfoot }
import ./weather { Day, Weather }

// A search goes this many squares each way from the one that she kneels in.
const reach = 2

// This is all that's saved of a search. It may have been edited, and be off the map.
pub data Search { column: Int, row: Int, day: Day }
pub Search is Json

pub fn Search.at(place: Place, day: Day) -> Search {
  claim (result.column, result.row) == square_underfoot(place) and result.day == day

  (column, row) = square_underfoot(place)
  Search { column, row, day }
}

pub fn Search.covers(self, square: Square) -> Bool {
  // Five squares by five, less any past the edge of the 60 by 40. One that's off the map has none.
  claim result
    == (0 <= @column < 60
      and 0 <= @row < 40
      and max(@column - 2, 0) <= square.0 <= min(@column + 2, 59)
      and max(@row - 2, 0) <= square.1 <= min(@row + 2, 39))

  is_on_map((@column, @row))
    and is_on_map(square)
    and (square.0 - @column).abs() <= reach
    and (square.1 - @row).abs() <= reach
}

pub fn Search.squares(self) -> List<Square> {
  claim every square: Square { result.has(square) == @covers(square) }

  var squares = List<Square>()
  if not is_on_map((@column, @row)) { return squares }
  for row in @row - reach..=@row + reach {
    for column in @column - reach..=@column + reach {
      if is_on_map((column, row)) { squares.push((column, row)) }
    }
  }

  squares
}

// The ground that's raked on a day, where nothing hides.
pub fn raked_on(day: Day, searches: [Search]) -> Set<Square> {
  claim every square: Square {
    result.has(square) == (any search in searches { search.day == day and search.covers(square) })
  }

  var raked = Set<Square>()
  for search in searches {
    if search.day == day { raked.extend(search.squares()) }
  }

  raked
}

// The unnamed mushrooms that a search turns up. None has a stalk, since only a find can be picked.
pub fn Search.to_name(self, forest: Forest, finds: [Find]) -> List<Mushroom> {
  forest.mushrooms.filter(mushroom => {
    @covers(square_of(mushroom.place))
      and forest.is_in_season(mushroom, @day)
      and not finds.any(find => find.mushroom.id == mushroom.id)
  })
}

// Why a find is missing.
pub type Absence = picked | out_of_season

// The kinds that she has found in its ground, and that weren't up, once for each reason.
pub fn Search.missed(
  self,
  forest: Forest,
  finds: [Find],
  basket: Basket,
) -> List<(Species, Absence)> {
  var missed = List<(Species, Absence)>()
  for kind in forest.guide.kinds {
    if @misses(kind, :picked, forest, finds, basket) { missed.push((kind, :picked)) }
    if @misses(kind, :out_of_season, forest, finds, basket) { missed.push((kind, :out_of_season)) }
  }

  missed
}

fn Search.misses(
  self,
  kind: Species,
  absence: Absence,
  forest: Forest,
  finds: [Find],
  basket: Basket,
) -> Bool {
  finds.any(find => {
    one = find.mushroom
    one.species == kind and @covers(square_of(one.place)) and match absence {
      :picked => basket.has_stalk(one, @day)
      :out_of_season => not basket.has_stalk(one, @day) and not forest.is_in_season(one, @day)
    }
  })
}

// Each square that she has searched, with how many days after rain that was. Days that are alike in
// this have the same mushrooms in season, so it's all that the notebook needs, and it can't grow
// for ever.
pub type Searched = Set<(Square, Int)>

spec fn was_searched(square: Square, dry_days: Int, weather: Weather, searches: [Search]) -> Bool {
  any search in searches {
    search.covers(square) and weather.days_since_rain(search.day) == dry_days
  }
}

pub spec fn sums_up(searched: Searched, weather: Weather, searches: [Search]) -> Bool {
  every square: Square {
    every dry_days: Int {
      searched.has((square, dry_days)) == was_searched(square, dry_days, weather, searches)
    }
  }
}

pub fn read_searches(weather: Weather, searches: [Search]) -> Searched {
  claim sums_up(result, weather, searches)

  var searched = Searched()
  for at, search in searches {
    invariant sums_up(searched, weather, searches[..at])

    since_rain = weather.days_since_rain(search.day)
    searched.extend(search.squares().map(square => (square, since_rain)))
  }

  searched
}

// What a search showed of a find in its ground, whether she named that before or after.
pub type Check {
  pub readonly species: Species,
  pub readonly days_since_rain: Int,
  pub readonly was_up: Bool,
}
  // It's always true to its species, so it can't mislead.
  claim @was_up == @species.habit.season.includes(@days_since_rain)

pub fn Check.allows(self, need: Need) -> Bool {
  claim result == match need {
    :season(season) => (season.first <= @days_since_rain <= season.last) == @was_up
    else => true
  }

  :season(season) = need else return true
  season.includes(@days_since_rain) == @was_up
}

// A stalk looks the same whether or not its mushroom would have been up, so it tells nothing.
pub fn Search.tells_of(self, mushroom: Mushroom, basket: Basket) -> Bool {
  @covers(square_of(mushroom.place)) and not basket.has_stalk(mushroom, @day)
}

// There's a check for each find and each time after rain that a search told of it, and no other.
pub spec fn are_checks_on(
  checks: [Check],
  forest: Forest,
  finds: [Find],
  searches: [Search],
  basket: Basket,
) -> Bool {
  none_lost = every find in finds {
    every search in searches {
      if search.tells_of(find.mushroom, basket) {
        any check in checks {
          check.species == find.mushroom.species
            and check.days_since_rain == forest.land.weather.days_since_rain(search.day)
        }
      }
    }
  }

  none_made_up = every check in checks {
    any find in finds {
      any search in searches {
        search.tells_of(find.mushroom, basket)
          and check.species == find.mushroom.species
          and check.days_since_rain == forest.land.weather.days_since_rain(search.day)
      }
    }
  }

  none_lost and none_made_up
}

pub fn checks_on(forest: Forest, finds: [Find], searches: [Search], basket: Basket) -> List<Check> {
  claim are_checks_on(result, forest, finds, searches, basket)

  var checks = List<Check>()
  for find in finds {
    species = find.mushroom.species
    times = times_checked(find.mushroom, forest, searches, basket)
    own = times.map(dry_days => Check {
      species,
      days_since_rain: dry_days,
      was_up: species.habit.season.includes(dry_days),
    })

    prove every search in searches {
      if search.tells_of(find.mushroom, basket) {
        times.has(forest.land.weather.days_since_rain(search.day))
      }
    }

    prove are_checks_on(own, forest, [find], searches, basket)
    checks += own
  }

  checks
}

// How many days after rain each search that told of a find was, without repeats.
fn times_checked(
  mushroom: Mushroom,
  forest: Forest,
  searches: [Search],
  basket: Basket,
) -> List<Int> {
  claim every dry_days: Int {
    result.has(dry_days) == (any search in searches {
      search.tells_of(mushroom, basket)
        and forest.land.weather.days_since_rain(search.day) == dry_days
    })
  }

  telling = searches.filter(search => search.tells_of(mushroom, basket))
  Set.of(telling.map(search => forest.land.weather.days_since_rain(search.day))).keys()
}
