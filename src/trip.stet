// A trip to a square of the map, and on from there to water.
import ./game { Game, News }
import ./grid { Spot }
import ./road
import ./route { Route }
import ./weather { season_turns, turn_in_season }
import ./worker { Water }

pub data Trip { there: Route, back: Route }

// A reason to stop walking that the game's own news doesn't give.
pub table Stop | message: Str {
  no_way       | "No known way there and back."
  too_far      | "Not enough water to get there and back."
  sandstorm    | "A sandstorm has risen."
}

// Returns none if her chart lacks either part.
pub fn plan(game: Game, goal: Spot) -> Trip? {
  Trip { there: try game.way(game.worker.spot, goal), back: try game.way_to_water(goal) }
}

pub fn Trip.is_affordable(self, water: Water) -> Bool { water > @there.water + @back.water }

// Whether a stuck cart could dry the halt before she gets there, and leave her short of the well.
pub fn Trip.risks_dry_halt(self, game: Game) -> Bool {
  if @back.goal != road.halt { return false }
  cart_in = game.turns_to_cart()
  is_last_cart = turn_in_season(game.turn) + cart_in == season_turns
  if is_last_cart or cart_in > @there.steps.size + @back.steps.size { return false }
  onward = game.way(road.halt, road.well) else return true
  game.worker.water <= @there.water + @back.water + onward.water
}

// Walks toward the goal by ordinary steps, and plans afresh before each. Adds each piece of news
// once.
pub fn walk(edit game: Game, goal: Spot, edit news: List<News>) -> Stop? {
  claim terminates

  // However wrong her chart is further off, no step is refused, and her water never runs out.
  claim if (old game).knows_her_ground() {
    succeeds and Game.rescue never called and (game.worker.water > 0 or identical(game, old game))
  }

  // The game changes only by one ordinary step after another.
  claim before Game.act(found, action) { action is :walk(_) and is_as_left(found, old game) }
  claim if succeeds { is_as_left(game, old game) }

  while game.worker.spot != goal and not game.is_between_seasons {
    invariant if (old game).knows_her_ground() {
      game.knows_her_ground()
        and Game.rescue never called
        and (game.worker.water > 0 or identical(game, old game))
    }

    decreases if game.is_between_seasons { 0 } else { season_turns - turn_in_season(game.turn) }

    trip = plan(game, goal) else return :no_way
    if not trip.is_affordable(game.worker.water) { return :too_far }
    was_stormy = is_stormy(game)
    latest = game.act(:walk(trip.there.steps[0]))
    for item in latest { news.push_unique(item) }
    if is_stormy(game) and not was_stormy { return :sandstorm }
    if latest.any(item => item is :found_straw(_) | :cart_stopped(_)) { break }
  }

  none
}

// The game is as the last action left it, or as it was at first if there hasn't been one.
spec fn is_as_left(game: Game, first: Game) -> Bool {
  if Game.act.calls.size == 0 {
    identical(game, first)
  } else {
    last Game.act(left, _) returned _ and identical(left, game)
  }
}

fn is_stormy(game: Game) -> Bool {
  not game.is_between_seasons and game.weather().strength is :storm
}
