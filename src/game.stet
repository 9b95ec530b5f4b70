// A game's state and rules. This module knows nothing about the screen or about files.
import random
import ./sand { Sand }
import ./survey

pub type Game { pub readonly seed: u32, pub readonly sand: Sand }

pub fn Game.new(seed: u32) -> Game {
  var rng = random.new(seed)
  Game { seed, sand: survey.first_sand(edit rng) }
}
