// The seasons and their winds. The weather follows from the seed and the turn, so it can be
// forecast, and loading a saved game doesn't change it.
import random
import ./grid { Direction }

pub const season_turns = 160

// The wind keeps its direction for this many turns.
pub const spell_turns = 20

pub type Force = Int where 0 <= it <= 8

pub table Strength | force: Force | title: Str {
  calm             | 1            | "a faint wind"
  breeze           | 2            | "a breeze"
  fresh            | 3            | "a fresh wind"
  strong           | 5            | "a strong wind"
  storm            | 7            | "a sandstorm"
}

pub table Season | title: Str | outlook: Str {
  autumn         | "Autumn"   | "Fresh winds, mostly from the north."
  winter         | "Winter"   | "Strong winds from the north and north-west."
  spring         | "Spring"   | "Sandstorms, from the north and sometimes the south."
  summer         | "Summer"   | "Light winds from the south. It's the best time to plant."
}

// A spell draws its direction and its strength from these, so a repeated entry is likelier.
table usual_sources(season: Season) -> [Direction; 4] {
  :autumn => [:north, :north, :north_east, :north_west]
  :winter => [:north, :north, :north_west, :north_west]
  :spring => [:north, :north_east, :north_west, :south]
  :summer => [:south, :south, :south_east, :south_west]
}

table usual_strengths(season: Season) -> [Strength; 4] {
  :autumn => [:breeze, :fresh, :fresh, :strong]
  :winter => [:breeze, :fresh, :strong, :strong]
  :spring => [:fresh, :fresh, :strong, :storm]
  :summer => [:calm, :breeze, :fresh, :fresh]
}

// `force` is the strength's own, or one more in a gust.
pub data Weather { source: Direction, strength: Strength, force: Force }

// How far the season has got. It's 0 in a season's first turn, and between seasons.
pub fn turn_in_season(turn: Size) -> Int { turn % season_turns }

pub fn season_at(turn: Size) -> Season { Season.all[turn / season_turns % 4] }

pub fn year_at(turn: Size) -> Int { turn / season_turns / 4 + 1 }

pub fn at(seed: u32, turn: Size) -> Weather {
  // There's always some wind, and only a sandstorm blows harder than 6.
  claim 1 <= result.force <= 8
  claim (result.force > 6) == (result.strength is :storm)

  var rng = random.stream(seed, turn / spell_turns)
  source = usual_sources(season_at(turn))[rng.below(4)]
  strength = usual_strengths(season_at(turn))[rng.below(4)]
  gust = Int((rng.next() >> (turn % spell_turns)) & 1)
  Weather { source, strength, force: strength.force + gust }
}

test "a game starts in autumn, and a year has four seasons" {
  expect season_at(0) == :autumn and season_at(season_turns - 1) == :autumn
  expect season_at(season_turns) == :winter and season_at(4 * season_turns) == :autumn
  expect year_at(4 * season_turns - 1) == 1 and year_at(4 * season_turns) == 2
}

test "each season counts its turns from 0" {
  expect [0, 1, 159, 160, 645].map(turn => turn_in_season(turn)) == [0, 1, 159, 0, 5]
}

test "the wind holds for a whole spell, apart from its gusts" (seed: u32, turn: Size) {
  now = at(seed, turn)
  first = at(seed, turn - turn % spell_turns)
  expect now.source == first.source and now.strength == first.strength
  expect 0 <= now.force - now.strength.force <= 1
}
