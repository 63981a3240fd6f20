import random
import ./place { Place }
import ./search { checks_on, read_searches }
import ./weather { Day }

// A notebook for the first forest, unless another is given.
data Notes { forest: Forest = Forest(70), entries: List<Entry> = [], searches: List<Search> = [] }

fn Notes.choose(edit self, id: Int, day: Day) { @entries.push(Entry { mushroom: id, day }) }

fn Notes.search(edit self, x: Int, y: Int, day: Day) {
  @searches.push(Search.at(Place { x, y }, day))
}

fn Notes.crossed(self, kind: Species) -> Set<Square> {
  (finds, sightings) = (read_entries(@forest, @entries), read_sightings(@forest, @entries))
  searched = read_searches(@forest.land.weather, @searches)
  crossed_off(kind, @forest, finds, sightings, checks_on(finds, searched), searched)
}

fn Notes.seasons(self, kind: Species) -> List<Flush> {
  checks =
    checks_on(read_entries(@forest, @entries), read_searches(@forest.land.weather, @searches))
  hunch_about(kind, @forest, read_sightings(@forest, @entries), checks).seasons()
}

// How many squares are crossed off for the rarest, and the percent of its purple that's done.
fn Notes.progress(self) -> (Int, Int) {
  likely = likely_squares(@forest.rarest, @forest, read_sightings(@forest, @entries))
  (@crossed(@forest.rarest).size, percent_searched(likely, @crossed(@forest.rarest)))
}

fn four_clues() -> Notes {
  var notes = Notes {}
  for (id, day) in [(94, 1), (45, 1), (7, 3), (69, 3)] { notes.choose(id, day) }
  notes
}

test "an old search counts once the season is settled, and its last square once she names what's there" {
  var notes = four_clues()
  notes.search(1975, 1675, 4)
  expect notes.progress() == (0, 0)
  notes.choose(69, 4)
  expect notes.progress() == (24, 22)
  notes.choose(35, 4)
  expect notes.progress() == (25, 23)
}

test "searches in both of the seasons that are left cross a square off, though the doubt remains" {
  var notes = four_clues()
  for day in [4, 6] { notes.search(1975, 1675, day) }
  expect notes.seasons(notes.forest.rarest) == [:middle, :late] and notes.progress() == (24, 22)
  expect not notes.crossed(notes.forest.rarest).has(square_of(notes.forest.mushrooms[35].place))
}

// Numbers 1 and 85 are Sleepy Fuddles, which look like the rarest from above.
test "a double holds its square open until she keys it out" {
  var notes = Notes {}
  notes.search(2275, 225, 1)
  expect notes.forest.guide.kinds.all(kind => notes.crossed(kind).is_empty())

  notes.search(2275, 225, 3)
  crossed = notes.crossed(notes.forest.rarest)
  expect crossed.size == 23
  for id in [1, 85] {
    expect not crossed.has(square_of(notes.forest.mushrooms[id].place))
  }

  notes.choose(1, 3)
  expect notes.crossed(notes.forest.rarest).size == 24
}

// The rest is a slow model, written from the ticket's words, which goes through the searches one by
// one. It takes every entry and search to be true.

fn is_inside(square: Square, search: Search) -> Bool {
  (square.0 - search.column).abs() <= 2 and (square.1 - search.row).abs() <= 2
}

fn Notes.includes(self, season: Flush, day: Day) -> Bool {
  days = @forest.land.weather.days_since_rain(day)
  match season {
    :early => days is 0 | 1
    :middle => days is 1 | 2 | 3
    :late => days is 3 | 4 | 5
  }
}

fn Notes.model_seasons(self, kind: Species) -> List<Flush> {
  var seasons = Flush.all.filter(_ => true)
  for entry in @entries {
    find = @forest.mushrooms[entry.mushroom]
    is_said = @forest.sayings.any(one => one.aspect == :flush and one.companion == find.species)
    if find.species != kind and not (kind == @forest.rarest and is_said) { continue }
    seasons.retain(season => @includes(season, entry.day))
    for search in @searches {
      if not is_inside((find.place.x / 50, find.place.y / 50), search) { continue }
      if @includes(find.species.habit.flush, search.day) {
        seasons.retain(season => @includes(season, search.day))
      } else {
        seasons.retain(season => not @includes(season, search.day))
      }
    }
  }

  seasons
}

fn Notes.clears(self, search: Search, square: Square, kind: Species) -> Bool {
  is_inside(square, search) and not @forest.mushrooms.any(one => {
    (one.place.x / 50, one.place.y / 50) == square
      and @includes(one.species.habit.flush, search.day)
      and (one.species == kind or one.species.is_double_of(kind))
      and not @entries.any(entry => entry.mushroom == one.id)
  })
}

fn Notes.model_crossed(self, kind: Species) -> Set<Square> {
  seasons = @model_seasons(kind)
  var crossed = Set<Square>()
  for column in 0..60 {
    for row in 0..40 {
      is_done = seasons.all(season => @searches.any(search => {
        @clears(search, (column, row), kind) and @includes(season, search.day)
      }))

      if is_done { crossed.add((column, row)) }
    }
  }

  crossed
}

// She keeps to a few mushrooms, so that her searches overlap, and her days come in any order.
test "at each step of a random walk, the notebook agrees with the slow model" {
  set_time_limit(120s)
  number = each(1, 2, 3, 70, 9999)
  var rng = random.new(number), notes = Notes { forest: Forest(number) }, most_crossed = 0
  forest = copy notes.forest
  telling = forest.mushrooms.filter(one => one.species == forest.rarest)
    + forest.sayings.filter_map(
      said => forest.mushrooms.first_where(one => one.species == said.companion)
    )
    + forest.mushrooms.filter(one => one.species.is_double_of(forest.rarest))[..2]
  for _ in 0..40 {
    (near, day) = (telling[rng.below(telling.size)], 1 + rng.below(12))
    if forest.is_up(near, day) and rng.chance(0.5) {
      notes.choose(near.id, day)
    } else {
      (x, y) = (near.place.x + rng.between(-150, 150), near.place.y + rng.between(-150, 150))
      notes.search(x.clamp(0, 3000), y.clamp(0, 2000), day)
    }

    for kind in forest.guide.kinds {
      expect notes.seasons(kind) == notes.model_seasons(kind)
      expect notes.crossed(kind).same_as(notes.model_crossed(kind))
      most_crossed = max(most_crossed, notes.crossed(kind).size)
    }
  }

  expect most_crossed > 25
}
