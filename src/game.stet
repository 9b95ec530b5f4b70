// A game's state and rules. This module knows nothing about the screen or about files.
import random
import ./grid { Direction }
import ./land { Land }
import ./road
import ./survey
import ./weather { Weather, season_turns }
import ./worker { Worker }

// The turns that she loses after her water runs out.
const recovery_turns = 20

pub type Action = walk(Direction) | wait

pub table Refusal | message: Str {
  off_map         | "There's only more desert that way."
  too_steep       | "That face is too steep to climb. Find a way around."
}

// Something that the player should hear about.
pub type News = rescued

pub type Game {
  pub readonly seed: u32,
  pub readonly turn: Size = 0,
  pub readonly land: Land,
  pub readonly worker: Worker = Worker {},
}

pub fn Game.new(seed: u32) -> Game {
  var rng = random.new(seed)
  Game { seed, land: Land.new(survey.first_sand(edit rng)) }
}

pub fn Game.weather(self) -> Weather { weather.at(@seed, @turn) }

// Does what the player asked, and then lets the wind have its turn.
pub fn Game.act(edit self, action: Action) -> List<News> fails Refusal {
  // An action that's refused costs nothing, and any other takes time.
  claim if fails { identical(self, old self) }
  claim if succeeds { @turn > old @turn }

  match action {
    :walk(direction) => @walk(direction)
    :wait => @worker.drink(1)
  }

  var news = List<News>()
  @pass_turn()
  @restock()
  if @worker.water == 0 { @rescue(edit news) }
  news
}

fn Game.walk(edit self, direction: Direction) {
  to = grid.next(@worker.spot, direction) else fail Refusal.off_map
  cost = worker.step_cost(@land.depth(@worker.spot), @land.depth(to)) else fail Refusal.too_steep
  @worker.spot = to
  @worker.drink(cost)
}

fn Game.restock(edit self) {
  if @worker.spot == road.well { @worker.water = worker.canteen_size }
}

// The carter finds her, and takes her home.
fn Game.rescue(edit self, edit news: List<News>) {
  news.push(:rescued)
  @worker = Worker {}
  for _ in 0..recovery_turns { @pass_turn() }
}

fn Game.pass_turn(edit self) {
  // The weather takes the seed's streams from 0 up, so the turns take those below.
  var rng = random.stream(@seed, -1 - @turn)
  _ = @land.blow(@weather(), @seed + 5 * (@turn / season_turns), edit rng)
  @turn += 1
}
