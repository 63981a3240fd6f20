// In the first forest it rains on days 5 and 11.
import random

fn entries_of(pairs: [(Int, Day)]) -> List<Entry> {
  pairs.map(((mushroom, day)) => Entry { mushroom, day })
}

fn pickings_of(pairs: [(Int, Day)]) -> List<Picking> {
  pairs.map(((mushroom, day)) => Picking { mushroom, day })
}

// The days up to 12 on which a mushroom has a stalk, and those on which it's up.
fn fortunes(id: Int, picked_on: [Day]) -> (List<Int>, List<Int>) {
  (forest, pickings) = (Forest(70), picked_on.map(day => Picking { mushroom: id, day }))
  basket = read_pickings(forest, pickings.map(one => one.entry()), pickings)
  var cut = List<Int>(), up = List<Int>()
  for day in 1..=12 {
    if basket.stalks(forest, day).has(forest.mushrooms[id]) { cut.push(day) }
    if basket.left_up(forest, day).has(forest.mushrooms[id]) { up.push(day) }
  }

  (cut, up)
}

test "a stalk stands until it rains, and then the mushroom comes up on its own days" {
  expect fortunes(94, []) == ([], [1, 2, 3, 6, 7, 8, 12])
  expect fortunes(94, [1]) == ([1, 2, 3, 4], [6, 7, 8, 12])
  expect fortunes(94, [1, 6]) == ([1, 2, 3, 4, 6, 7, 8, 9, 10], [12])
  expect fortunes(0, [3]) == ([3, 4], [8, 9, 10])
}

test "one that's picked in the rain waits for the rain after that" {
  expect fortunes(45, [5]) == ([5, 6, 7, 8, 9, 10], [1, 11, 12])
}

test "a saved picking is left out if she didn't see it that day, or it was already picked" {
  entries = entries_of([(94, 1), (94, 2), (94, 4), (94, 6), (9999, 1), (-1, 1)])
  saved = pickings_of([(94, 2), (94, 1), (94, 1), (94, 4), (94, 7), (107, 1), (9999, 1), (-1, 1)])
  expect read_pickings(Forest(70), entries, saved).pickings.keys() == pickings_of([(94, 1)])
}

test "a picking that's left out doesn't keep a later one from counting" {
  basket = read_pickings(Forest(70), entries_of([(94, 2)]), pickings_of([(94, 1), (94, 2)]))
  expect basket.pickings.keys() == pickings_of([(94, 2)])
}

// The model lives through the days one by one. Rain clears every stalk, and then she may pick what
// she saw that day.
test "the stalks and the basket agree with a slow model, however the journal was edited" {
  (number, first_day) = each((1, 1), (70, 1), (9999, 99_960))
  var rng = random.new(number), entries = List<Entry>(), saved = List<Picking>()
  forest = Forest(number)
  for _ in 0..400 {
    picking = Picking { mushroom: rng.below(8), day: first_day + rng.below(40) }
    if rng.chance(0.7) { entries.push(picking.entry()) }
    if rng.chance(0.5) { saved.push(picking) }
  }

  basket = read_pickings(forest, entries, saved)
  var cut = Set<Int>(), count = 0
  for day in first_day..first_day + 40 {
    if forest.land.weather.days_since_rain(day) == 0 { cut.clear() }
    for mushroom in forest.in_season_on(day) {
      is_saved = saved.has(Picking { mushroom: mushroom.id, day })
      is_seen = entries.has(Entry { mushroom: mushroom.id, day })
      if is_saved and is_seen and cut.add(mushroom.id) { count += 1 }
    }

    expect basket.stalks(forest, day).map(one => one.id) == cut.keys().sorted()
    expect basket.left_up(forest, day)
      == forest.in_season_on(day).filter(one => not cut.has(one.id))
  }

  expect basket.pickings.size == count and count > 20
}
