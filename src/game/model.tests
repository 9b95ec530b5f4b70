// Slow, plain models of a turn, and the tests that hold the game to them.
import ../app { App }
import ../fixtures
import ../look

// --- The models ---

fn lost_only_exposed_sand(before: Game, after: Game) -> Bool {
  every spot in 0..grid.area {
    after.land.depth(spot) >= before.land.depth(spot)
      or wind.at(before.land.sand, before.weather(), spot) > before.land.shelter(spot)
  }
}

// The game as a dig leaves it for the wind. This doesn't use the code that digs.
fn after_fair_throw(before: Game) -> Game {
  (spot, now) = (before.worker.spot, before.weather())
  expect wind.at(before.land.sand, now, spot) > before.land.shelter(spot)
  var scenes = List.filled_by(grid.area, square => Scene {
    ..before.scene(square),
    straw: before.land.straws[square],
  })

  scenes[spot].depth -= 1
  (x, y) = (spot % 40 - now.source.east_by, spot / 40 - now.source.south_by)
  if 0 <= x < 40 and 0 <= y < 18 { scenes[40 * y + x].depth += 1 }
  Game { ..before, land: Land.as_charted(scenes) }
}

// One action takes many turns if she's rescued. To see each of them, this plays them again with a
// canteen that never runs dry.
fn expect_fair_turns(before: Game, action: Action, after: Game) {
  var twin = copy before
  while twin.turn < after.turn {
    twin.worker.water = worker.canteen_size
    step = if twin.turn == before.turn { action } else { :wait }
    earlier = if step is :dig { after_fair_throw(twin) } else { copy twin }
    _ = twin.act(step)
    expect twin.turn == earlier.turn + 1 and lost_only_exposed_sand(earlier, twin)
  }

  expect twin.land == after.land
}

fn is_told_by_cart(news: [News], spot: Spot) -> Bool {
  road.is_paved(spot)
    and news.any(item => item is :cart_passed or (item is :cart_stopped(at) and spot <= at))
}

// Her chart has each square as it last was in her sight, or in a cart's word of the road. If she's
// rescued, she sees nothing between the turn that she falls and the turn that she wakes.
fn expect_true_chart(before: Game, action: Action, after: Game) {
  var twin = copy before, expected = copy before.chart
  while twin.turn < after.turn {
    is_first = twin.turn == before.turn
    twin.worker.water = worker.canteen_size
    news = twin.act(if is_first { action } else { :wait })
    in_view = twin.in_view()
    if is_first and after.turn > twin.turn {
      (spot, bundles) = (twin.worker.spot, twin.worker.bundles)
      if bundles > 0 {
        twin.caches.push(Cache { spot, base: twin.land.depth(spot), bundles })
      }

      twin.worker.spot = road.well
    }

    for spot in 0..grid.area {
      is_seen = in_view[spot] and (is_first or twin.turn == after.turn)
      if is_seen or is_told_by_cart(news, spot) { expected[spot] = twin.scene(spot) }
    }
  }

  for spot, scene in after.chart {
    // A fall in the season's last turn takes no more turns, and then she sees everything.
    expect scene == if after.is_between_seasons { after.scene(spot) } else { expected[spot] }
  }
}

// Every bundle that hasn't been pressed yet.
fn Game.loose_straw(self) -> Int {
  @worker.bundles + @well_straw + @halt_straw + @caches.sum(cache => cache.bundles)
}

// --- The tests ---

type YearTurn = Int where 0 <= it < 4 * 160

test "in any wind, a dig leaves the sand just as one thrown unit and a wait would" (
  seed: u32,
  turn: YearTurn,
  spot: Spot,
) {
  var game = Game { ..Game.new(seed), turn, land: fixtures.land_with_heaps([(spot, 5)]) }
  game.worker.spot = spot
  var waiting = after_fair_throw(game)
  expect game.act(:dig) == waiting.act(:wait) and game.land == waiting.land
}

test "while she's being rescued, the sand moves just as if she had waited" {
  var game = Game { ..Game.new(3), turn: each(15, 150, 2 * season_turns + 30) }
  game.worker = Worker { spot: grid.at(15, 3), water: 1, bundles: 2 }
  action = each(Action.press, Action.dig, Action.wait)
  before = copy game
  expect game.act(action).has(:rescued) and game.land.sand != before.land.sand
  expect_fair_turns(before, action, game)
}

test "a square's age counts from when she last saw it, or a cart did, or the season began" {
  var game = Game.new(7), seen = List.filled(grid.area, 0)
  for turn in 1..=3 * 160 {
    if game.is_between_seasons { game.begin_season() }
    action: Action = if turn == 15 {
      :set_flag
    } else if turn % 40 < 20 {
      :walk(:east)
    } else {
      :walk(:west)
    }

    news = game.act(action) catch _ { game.act(:wait) }
    for spot, is_in_view in game.in_view() {
      if is_in_view or is_told_by_cart(news, spot) { seen[spot] = turn }
      expect game.chart[spot].age(game.turn) == turn - seen[spot]
    }
  }
}

test "wherever she falls, her chart keeps what she saw there, and she's told what she dropped" (
  seed: u32,
  turn: YearTurn,
  fallen: Worker,
) {
  var game = Game { ..Game.new(seed), turn, worker: Worker { ..fallen, water: 1 } }
  game.land.press_grid(fallen.spot)
  for action in [Action.wait, :plant, :dig, :set_flag, :walk(:north)] {
    var tried = copy game
    news = tried.act(action) catch _ { continue }
    if not news.has(:rescued) { continue }
    var app = App { game }
    app.act(action)
    expect_true_chart(game, action, app.game)

    // With water to spare, she'd have been standing here with this straw.
    var twin = Game { ..game, worker: Worker { ..fallen, water: 100 } }
    _ = twin.act(action)
    told = app.message.join(" ")
    count = twin.worker.bundles.with_noun("bundle", "bundles")
    if twin.worker.bundles > 0 and not app.game.is_between_seasons {
      expect told.ends_with("You dropped {count} at {look.position(twin.worker.spot)}.")
    } else {
      expect not told.contains("dropped")
    }
  }
}

// A key that's held down for up to 16 turns.
type Burst { action: Action, count: Int where 1 <= it <= 16 }

test "whatever she does, straw and sheltered sand stay, and she sees her ground" (
  seed: u32,
  bursts: [Burst; 12],
  start: Worker?,  // Starting far out and short of water makes rescues common.
) {
  var game = Game.new(seed)
  if start is some(placed) { game.worker = placed }
  for burst in bursts {
    for _ in 0..burst.count {
      if game.is_between_seasons { game.begin_season() }
      before = copy game
      news = game.act(burst.action) catch refusal {
        expect game == before
        if burst.action is :head_home {
          expect refusal
            == if game.worker.spot == road.well {
              :already_at_well
            } else if game.worker.spot == road.halt and game.halt_has_water {
              :already_at_halt
            } else {
              :no_way_home
            }

          expect (refusal is :no_way_home) == (game.way_home() is none)
        }

        break
      }

      used = if burst.action is :press { 1 } else { 0 }
      delivered = news.count(item => item is :cart_passed)
      expect game.loose_straw() == before.loose_straw() - used + delivered
      expect game.worker.water > 0
      expect_fair_turns(before, burst.action, game)
      expect_true_chart(before, burst.action, game)
      expect grid.around(game.worker.spot, 1)
        .all(spot => game.chart[spot].depth == game.land.depth(spot))
    }
  }
}
