// When it rains, and how long each kind of mushroom takes to answer it.
import random

pub const last_day = 99_999

pub type Day = Int where 1 <= it <= last_day

// It rains once in each spell of this many days.
pub const spell = 5

pub type Weather { seed: u32 }

pub fn Weather.new(seed: u32) -> Weather { Weather { seed } }

// The rain falls on one of the first two days of its spell. The first falls on the eve of day 1.
fn Weather.rainy_day(self, spell_number: Size) -> Int {
  require spell_number <= last_day
  claim spell_number * spell <= result <= spell_number * spell + 1

  if spell_number == 0 { return 0 }
  var rng = random.stream(@seed, spell_number)
  spell_number * spell + rng.below(2)
}

// This is 0 on a day when it's raining.
pub fn Weather.days_since_rain(self, day: Day) -> Int {
  claim 0 <= result <= spell

  latest = @rainy_day(day / spell)
  if latest <= day { day - latest } else { day - @rainy_day(day / spell - 1) }
}

// The days after rain on which a species comes up. The page calls these its "days".
pub table Season | first: Int | last: Int {
  early          | 0          | 1
  middle         | 1          | 3
  late           | 3          | 5
}

pub fn Season.includes(self, days_since_rain: Int) -> Bool { @first <= days_since_rain <= @last }

// The forest is never bare for want of rain.
claim every dry_days in 0..=spell {
  any season: Season { season.includes(dry_days) }
}

pub proof fn dry_days_count_up_until_it_rains(weather: Weather, day: Day) {
  require day < last_day

  spec tomorrow = weather.days_since_rain(day + 1)
  claim tomorrow == 0 or tomorrow == weather.days_since_rain(day) + 1
}

// Nobody has to wait more than four days for a kind.
pub proof fn comes_round_in_any_five_days(season: Season, weather: Weather, first: Day) {
  require first + 4 <= last_day
  claim any day in first..=first + 4 { season.includes(weather.days_since_rain(day)) }

  prove season.includes(weather.days_since_rain(first))
    or season.includes(weather.days_since_rain(first + 1))
    or season.includes(weather.days_since_rain(first + 2))
    or season.includes(weather.days_since_rain(first + 3))
    or season.includes(weather.days_since_rain(first + 4))
}

test "the count of dry days goes up by one until it rains" (seed: u32, day: Day) {
  if day == last_day { return }
  weather = Weather(seed)
  tomorrow = weather.days_since_rain(day + 1)
  expect tomorrow == 0 or tomorrow == weather.days_since_rain(day) + 1
}

test "every season comes round in any five days running" (seed: u32, day: Day) {
  first = min(day, last_day - 4)
  var dry_days = List<Int>()
  for later in first..first + 5 { dry_days.push(Weather(seed).days_since_rain(later)) }
  for season in Season.all { expect dry_days.any(count => season.includes(count)) }
}

test "the walk begins on the day after rain" (seed: u32) {
  expect Weather(seed).days_since_rain(1) == 1
}
