import random
import ./picking { Picking }
import ./place { Place }
import ./search { checks_on, read_searches }
import ./weather { Day }

// A notebook for the first forest, unless another is given.
data Notes {
  forest: Forest = Forest(70),
  entries: List<Entry> = [],
  searches: List<Search> = [],
  pickings: List<Picking> = [],
}

fn Notes.choose(edit self, id: Int, day: Day) { @entries.push(Entry { mushroom: id, day }) }

fn Notes.pick(edit self, id: Int, day: Day) {
  @choose(id, day)
  @pickings.push(Picking { mushroom: id, day })
}

fn Notes.search(edit self, x: Int, y: Int, day: Day) {
  @searches.push(Search.at(Place { x, y }, day))
}

fn Notes.checks(self) -> List<Check> {
  basket = read_pickings(@forest, @entries, @pickings)
  checks_on(@forest, read_finds(@forest, @entries), @searches, basket)
}

fn Notes.crossed(self, kind: Species) -> Set<Square> {
  (finds, sightings) = (read_finds(@forest, @entries), read_sightings(@forest, @entries))
  searched = read_searches(@forest.land.weather, @searches)
  crossed_off(kind, @forest, finds, sightings, @checks(), searched)
}

fn Notes.seasons(self, kind: Species) -> List<Season> {
  hunch_about(kind, @forest, read_sightings(@forest, @entries), @checks()).seasons()
}

// How many squares are crossed off for the rarest, and the percent of its purple that's done.
fn Notes.progress(self) -> (Int, Int) {
  likely = likely_squares(@forest.rarest, @forest, read_sightings(@forest, @entries))
  (@crossed(@forest.rarest).size, percent_searched(likely, @crossed(@forest.rarest)))
}

fn four_clues() -> Notes {
  var notes = Notes {}
  for (id, day) in [(94, 1), (45, 1), (7, 3), (69, 3)] { notes.choose(id, day) }
  notes
}

test "an old search counts once the season is settled, and its last square once she names what's there" {
  var notes = four_clues()
  notes.search(1975, 1675, 4)
  expect notes.progress() == (0, 0)
  notes.choose(69, 4)
  expect notes.progress() == (24, 22)
  notes.choose(35, 4)
  expect notes.progress() == (25, 23)
}

test "searches in both of the seasons that are left cross a square off, though the doubt remains" {
  var notes = four_clues()
  for day in [4, 6] { notes.search(1975, 1675, day) }
  expect notes.seasons(notes.forest.rarest) == [:middle, :late] and notes.progress() == (24, 22)
  expect not notes.crossed(notes.forest.rarest).has(square_of(notes.forest.mushrooms[35].place))
}

// Numbers 1 and 85 are Sleepy Fuddles, which look like the rarest from above.
test "a double holds its square open until she keys it out" {
  var notes = Notes {}
  notes.search(2275, 225, 1)
  expect notes.forest.guide.kinds.all(kind => notes.crossed(kind).is_empty())

  notes.search(2275, 225, 3)
  crossed = notes.crossed(notes.forest.rarest)
  expect crossed.size == 23
  for id in [1, 85] {
    expect not crossed.has(square_of(notes.forest.mushrooms[id].place))
  }

  notes.choose(1, 3)
  expect notes.crossed(notes.forest.rarest).size == 24
}

// Numbers 0 and 35 are both of the rarest, which is up 3 to 5 days after rain. Days 4 and 7 are 4
// and 2 days after it.
test "a search at a stalk doesn't lead to crossing off a square that has one still to name" {
  var notes = Notes {}
  notes.pick(0, 3)
  notes.search(1200, 722, 4)
  notes.search(1875, 1675, 7)
  expect notes.seasons(notes.forest.rarest) == [:middle, :late]
  expect not notes.crossed(notes.forest.rarest).has(square_of(notes.forest.mushrooms[35].place))
}

// The rest is a slow model, written from the rules in README.md, which goes through the searches
// one by one. It takes every entry and search to be true.

fn is_inside(square: Square, search: Search) -> Bool {
  (square.0 - search.column).abs() <= 2 and (square.1 - search.row).abs() <= 2
}

fn Notes.includes(self, season: Season, day: Day) -> Bool {
  days = @forest.land.weather.days_since_rain(day)
  match season {
    :early => days is 0 | 1
    :middle => days is 1 | 2 | 3
    :late => days is 3 | 4 | 5
  }
}

fn Notes.is_cut(self, id: Int, day: Day) -> Bool {
  var is_cut = false
  for lived in 1..=day {
    if @forest.land.weather.days_since_rain(lived) == 0 { is_cut = false }
    if @pickings.has(Picking { mushroom: id, day: lived }) { is_cut = true }
  }

  is_cut
}

fn Notes.model_seasons(self, kind: Species) -> List<Season> {
  var seasons = Season.all.filter(_ => true)
  for entry in @entries {
    find = @forest.mushrooms[entry.mushroom]
    is_said = @forest.sayings.any(one => one.aspect == :season and one.companion == find.species)
    if find.species != kind and not (kind == @forest.rarest and is_said) { continue }
    seasons.retain(season => @includes(season, entry.day))
    for search in @searches {
      if not is_inside((find.place.x / 50, find.place.y / 50), search) { continue }
      if @is_cut(find.id, search.day) { continue }
      if @includes(find.species.habit.season, search.day) {
        seasons.retain(season => @includes(season, search.day))
      } else {
        seasons.retain(season => not @includes(season, search.day))
      }
    }
  }

  seasons
}

fn Notes.clears(self, search: Search, square: Square, kind: Species) -> Bool {
  is_inside(square, search) and not @forest.mushrooms.any(one => {
    (one.place.x / 50, one.place.y / 50) == square
      and @includes(one.species.habit.season, search.day)
      and not @is_cut(one.id, search.day)
      and (one.species == kind or one.species.is_double_of(kind))
      and not @entries.any(entry => entry.mushroom == one.id)
  })
}

fn Notes.model_crossed(self, kind: Species) -> Set<Square> {
  seasons = @model_seasons(kind)
  var crossed = Set<Square>()
  for column in 0..60 {
    for row in 0..40 {
      is_done = seasons.all(season => @searches.any(search => {
        @clears(search, (column, row), kind) and @includes(season, search.day)
      }))

      if is_done { crossed.add((column, row)) }
    }
  }

  crossed
}

// She keeps to a few mushrooms, so that her searches overlap, and her days come in any order.
test "at each step of a random walk, the notebook agrees with the slow model" {
  set_time_limit(120s)
  number = each(1, 2, 3, 70, 9999)
  var rng = random.new(number), notes = Notes { forest: Forest(number) }, most_crossed = 0
  forest = copy notes.forest
  telling = forest.mushrooms.filter(one => one.species == forest.rarest)
    + forest.sayings.filter_map(
      said => forest.mushrooms.first_where(one => one.species == said.companion)
    )
    + forest.mushrooms.filter(one => one.species.is_double_of(forest.rarest))[..2]
  for _ in 0..40 {
    (near, day) = (telling[rng.below(telling.size)], 1 + rng.below(12))
    if forest.is_in_season(near, day) and rng.chance(0.5) {
      notes.choose(near.id, day)
    } else {
      (x, y) = (near.place.x + rng.between(-150, 150), near.place.y + rng.between(-150, 150))
      notes.search(x.clamp(0, 3000), y.clamp(0, 2000), day)
    }

    for kind in forest.guide.kinds {
      expect notes.seasons(kind) == notes.model_seasons(kind)
      expect notes.crossed(kind).same_as(notes.model_crossed(kind))
      most_crossed = max(most_crossed, notes.crossed(kind).size)
    }
  }

  expect most_crossed > 25
}

// Here the days pass in order, as they do for her. Each short walk keeps to one mushroom and its
// nearest neighbor, so that she often searches at a stalk while its season is still in doubt.
test "on walks with pickings, the notebook agrees with the model and nothing comes back" {
  set_time_limit(120s)
  number = each(1, 70, 9999)
  var rng = random.new(number), at_stalks = 0
  forest = Forest(number)
  for _ in 0..12 {
    first = forest.mushrooms[rng.below(forest.mushrooms.size)]
    pair = forest.mushrooms.sorted_by(
      one => (one.place.x - first.place.x).abs() + (one.place.y - first.place.y).abs()
    )[..2]
    var notes = Notes { forest }, day: Day = 1
    for _ in 0..16 {
      (near, before) = (pair[rng.below(2)], copy notes)
      if rng.chance(0.5) { day += 1 }
      if forest.is_in_season(near, day) and not notes.is_cut(near.id, day) and rng.chance(0.7) {
        if rng.chance(0.8) { notes.pick(near.id, day) } else { notes.choose(near.id, day) }
      } else {
        notes.search(near.place.x, near.place.y, day)
        if notes.is_cut(near.id, day) { at_stalks += 1 }
      }

      for kind in [near.species, forest.rarest] {
        (seasons, crossed) = (notes.seasons(kind), notes.crossed(kind))
        expect seasons == notes.model_seasons(kind) and crossed.same_as(notes.model_crossed(kind))
        expect seasons.has(kind.habit.season) and crossed.has_all(before.crossed(kind))
        expect seasons.all(season => before.seasons(kind).has(season))
      }
    }
  }

  expect at_stalks > 25
}
