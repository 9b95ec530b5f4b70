// This has the helpers that the tests in game/ share, and the tests of the seasons.
import ./fixtures
import ./sand { Depth }

// A new game on bare ground, apart from these heaps. Her chart is still that of desert 1.
pub fn with_heaps(heaps: [(Spot, Depth)]) -> Game {
  Game { ..Game.new(1), land: fixtures.land_with_heaps(heaps), caches: [] }
}

// Replaces the fields that are given, for the tests of other modules, which can't write them.
pub fn altered(
  take game: Game,
  seed: u32? = none,
  turn: Size? = none,
  take land: Land? = none,
  take caches: List<Cache>? = none,
  take chart: Chart? = none,
  worker: Worker? = none,
) -> Game {
  Game {
    ..game,
    seed: seed else game.seed,
    turn: turn else game.turn,
    land: land else game.land,
    caches: caches else game.caches,
    chart: chart else game.chart,
    worker: worker else game.worker,
  }
}

// Brings her chart up to date with what's in sight, and takes no turn.
pub fn after_a_look(take game: Game) -> Game {
  game.look_around()
  game
}

fn Game.repeat(edit self, action: Action, count: Int) -> List<News> {
  var news = List<News>()
  for _ in 0..count { news.append(@act(action)) }
  news
}

test "nothing happens between seasons, and the next starts at the well with new straw" {
  var game = Game { ..with_heaps([]), turn: season_turns - 1 }
  _ = game.act(:walk(:north))
  expect game.is_between_seasons and game.logbook.carts == 1
  expect game.act(:wait) fails :season_over
  game.begin_season()
  expect game.worker.spot == road.well and game.halt_straw == 8 and game.logbook.carts == 0
}

test "a season that ends with the road open and lined wins the game" {
  land = fixtures.land_with_shrubs(fixtures.full_lining())
  var game = Game { ..Game.new(1), land, turn: 2 * season_turns - 1 }
  _ = game.act(:wait)
  expect game.logbook.won_after == 2
}
