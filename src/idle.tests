// Games in which she does nothing but wait.
import ./game { Game }

// Waits a turn at a time, and goes on into each new season, until `is_done` holds.
pub fn until(edit game: Game, is_done: fn(Game) -> Bool) {
  while not is_done(game) {
    if game.is_between_seasons { game.begin_season() }
    _ = game.act(:wait)
  }
}

pub fn for_turns(edit game: Game, turns: Size) {
  end = game.turn + turns
  until(edit game, now => now.turn == end)
}

pub fn after_one_season(seed: u32) -> Game {
  var game = Game.new(seed)
  until(edit game, now => now.is_between_seasons)
  game
}
