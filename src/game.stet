// A game's state and rules. This module knows nothing about the screen or about files.
import random
import ./land { Land }
import ./survey
import ./weather { Weather, season_turns }

pub type Game { pub readonly seed: u32, pub readonly turn: Size = 0, pub readonly land: Land }

pub fn Game.new(seed: u32) -> Game {
  var rng = random.new(seed)
  Game { seed, land: Land.new(survey.first_sand(edit rng)) }
}

pub fn Game.weather(self) -> Weather { weather.at(@seed, @turn) }

pub fn Game.pass_turn(edit self) {
  // The weather takes the seed's streams from 0 up, so the turns take those below.
  var rng = random.stream(@seed, -1 - @turn)
  _ = @land.blow(@weather(), @seed + 5 * (@turn / season_turns), edit rng)
  @turn += 1
}

test "after two years, the sand still stands in dunes" {
  var game = Game.new(each(1, 2, 3))
  for _ in 0..8 * season_turns { game.pass_turn() }
  depths = game.land.sand.depths
  expect depths.count(depth => depth >= 4) >= 30 and depths.count(depth => depth == 0) >= 150
}
