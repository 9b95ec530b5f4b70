import random
import ./app { App }
import ./chart
import ./game { Action, after_a_look, altered, with_heaps }
import ./grid
import ./land { Land }
import ./look
import ./lost_bundles { Cache }
import ./sand { Depth }
import ./screens {
  cursor_on, expect_all, rest_through, restful_season, screen_past_help, to_the_halt,
}
import ./worker { Worker }

// A pit that she could get into but not out of, and a tower that she couldn't climb.
const pit_spot = grid.at(6, 5)
const tower_spot = grid.at(5, 5)

fn with_pit() -> Game {
  rim = grid.around(pit_spot, 1).filter(spot => spot != pit_spot)
  after_a_look(with_heaps(rim.map(spot => (spot, Depth(3))) + [(pit_spot + 2, 1), (tower_spot, 9)]))
}

// --- Prices ---

test "a trip has no price if either the way there or the way back is missing" {
  (game, goal) = (with_pit(), each(pit_spot, tower_spot))
  expect (game.way(road.well, goal) is none) != (game.way_to_water(goal) is none)
  expect look.price(game, goal) == "No known way there and back."
}

test "a price warns of a dry halt just when a cart is due in time, and the well is too far" {
  // The trip takes 5 steps and then 8, and it's 33 more from the halt to the well.
  (turn, water, knows_way_on, warns) = each(
    (27, 46, true, true),
    (26, 46, true, false),
    (27, 47, true, false),
    (27, 100, false, true),
    (26, 100, false, false),
    (27, 14, true, true),
    (27, 13, true, false),
    (season_turns + 119, 46, true, true),
    (season_turns + 147, 46, true, false),
  )
  var known = chart.blank()
  if not knows_way_on { known[road.well].depth = 3 }
  walker = Worker { spot: road.well + 20, water }
  game = altered(with_heaps([]), turn: turn, chart: known, worker: walker)
  price = look.price(game, road.well + 25)
  expect price.starts_with("5 steps, 5 water, then 8 to the halt.")
  expect price.ends_with(" A stuck cart could dry the halt first.") == warns
}

test "a trip that ends at the well has no warning, however soon the cart is due" {
  walker = Worker { spot: road.well + 20, water: 21 }
  game = altered(with_heaps([]), turn: 39, chart: chart.blank(), worker: walker)
  expect look.price(game, road.well + 5) == "15 steps, 15 water, then 5 to the well."
}

// She walks to the goal, and then heads home, over dunes that are put back after every step.
fn is_stranded(start: Game, goal: Spot) -> Bool {
  var game = copy start, planned = start.way(start.worker.spot, goal)?.steps else []
  while not game.is_between_seasons {
    action: Action = if planned.is_empty() { :head_home } else { :walk(planned.remove(0)) }
    news = game.act(action) catch refusal { return refusal is :no_way_home }
    if news.has(:rescued) { return true }
    game = altered(game, land: start.land, chart: start.chart)
  }

  false
}

test "unless its price warns her or the dunes move, a trip gets her to water whatever the carts do" (
  seed: u32,
) {
  var known = Game.new(seed).chart, rng = random.new(seed)
  known[road.well + rng.between(1, 32)].depth = 9  // This stops every cart.
  desert = altered(Game.new(seed), land: Land.as_charted(known), chart: known)
  for _ in 0..8 {
    turn = rng.below(season_turns)
    walker = Worker { spot: rng.below(grid.area), water: rng.between(1, 100) }
    game = altered(desert, turn: turn, worker: walker)
    goal = rng.below(grid.area)
    price = look.price(game, goal)
    expect price.size <= 80
    if price.ends_with(" to the well.") or price.ends_with(" to the halt.") {
      expect not is_stranded(game, goal)
    }
  }
}

// --- Prices, on the screen ---

test "a trip is priced there, and from there to the nearest water" {
  (keys, line) = each(
    ("x", "0 steps, 0 water, then 0 to the well."),
    ("xd", "1 step, 1 water, then 1 to the well."),
    ("xdd", "2 steps, 2 water, then 2 to the well."),
    ("zxDDDDDDWww", "37 steps, 44 water, then 10 to the halt."),
    ("x\t\t", "33 steps, 33 water, then 0 to the halt."),
    ("dzzzzzxD", "5 steps, 5 water, then 6 to the well."),
    ("dzzzzzxDd", "6 steps, 6 water, then 7 to the well. Not enough water."),
  )
  expect screen_past_help(7, keys).lines().has(line)
}

const dry_halt_warning = "A stuck cart could dry the halt first."

test "a price warns of the stuck cart that then strands her on the way to the halt" {
  keys = rest_through(1) + "zzd" + ".".repeat(52)
  priced = screen_past_help(7, keys + "x\t\t")
  expect_all(priced, ["Water 47", "Cart in 27"])
  expect priced.lines()[22] == "32 steps, 36 water, then 0 to the halt. {dry_halt_warning}"
  expect_all(screen_past_help(7, keys + to_the_halt), [
    "turn 121/160",
    "Water 15",
    "Cart stuck 28 squares from the well!",
  ])
}

test "the warning begins once the cart is due by her last step" {
  (keys, price) = ("d" + ".".repeat(46) + "x\t\t", "32 steps, 34 water, then 0 to the halt.")
  expect_all(screen_past_help(7, keys), ["Water 53", "Cart in 33"])
  expect screen_past_help(7, keys).lines()[22] == price
  later = screen_past_help(7, keys + "x.x\t\t")
  expect later.contains("Cart in 32") and later.lines()[22] == "{price} {dry_halt_warning}"
}

test "there's no warning if she could go on to the well, or the cart is the season's last" {
  (keys, waits, water, cart, price) = each(
    ("z", 0, 100, 20, "33 steps, 34 water, then 0 to the halt."),
    ("zzzzzzd", 35, 64, 4, "32 steps, 32 water, then 0 to the halt."),
  )
  screen = screen_past_help(7, "{keys}{".".repeat(waits)}x\t\t")
  expect_all(screen, ["Water {water} ", "Cart in {cart} "])
  expect screen.lines()[22] == price
}

test "between seasons there's no route and no price" {
  screen = screen_past_help(7, restful_season + "xddd")
  expect screen.contains("@ ─────«") and not screen.contains("steps")
}

// --- Walks ---

test "a walk doesn't begin if either the way there or the way back is missing" {
  var game = with_pit(), news = List<News>()
  expect walk(edit game, each(pit_spot, tower_spot), edit news) == :no_way
  expect game == with_pit() and news == []
}

test "a walk stops for straw, unless she has no room for it" {
  lost = Cache { spot: road.well + 2, base: 0, bundles: 3 }
  var game = altered(with_heaps([]), caches: [lost], worker: Worker { bundles: each(4, 6) })
  var news = List<News>()
  has_room = game.worker.bundles < 6
  expect walk(edit game, road.well + 5, edit news) is none
  expect game.worker.spot == road.well + if has_room { 2 } else { 5 }
  expect news.has(:found_straw(2)) == has_room
}

test "a walk goes around a dune that her chart lacked, or stops if that's too far" {
  (water, stop) = each((100, none), (34, some(Stop.too_far)))
  desert = with_heaps(grid.around(road.well + 20, 1).map(spot => (spot, Depth(9))))
  var game = altered(desert, chart: chart.blank(), worker: Worker { ..desert.worker, water })
  var news = List<News>()
  expect walk(edit game, road.well + 25, edit news) == stop
  expect if stop is none {
    game.worker.spot == road.well + 25 and game.turn > 25
  } else {
    0 < game.turn < 19
  }
}

test "a sandstorm doesn't stop a walk if it follows another, and isn't told between seasons" {
  (turn, was_stormy, steps) = each((339, true, 3), (319, false, 1))
  var game = altered(with_heaps([]), turn: turn), news = List<News>()
  while (game.weather().strength is :storm) != was_stormy
      or weather.at(game.seed, turn + 1).strength != :storm {
    game = altered(game, seed: game.seed + 1)
  }

  expect walk(edit game, road.well + 3, edit news) is none and game.turn == turn + steps
}

// A slow model of a walk. It plans before each step, takes that as a key would, and stops where a
// walk should. Returns all that she should be told.
fn walk_by_hand(edit app: App, goal: Spot) -> List<Text> {
  var told = List<Text>()
  while app.game.worker.spot != goal {
    (some(there), some(back)) = (
      app.game.way(app.game.worker.spot, goal),
      app.game.way_to_water(goal),
    ) else return told + ["No known way there and back."]

    if app.game.worker.water <= there.water + back.water {
      return told + ["Not enough water to get there and back."]
    }

    was_stormy = app.game.weather().force > 6
    app.act(:walk(there.steps[0]))
    message = app.message.join(" ")
    expect app.game.worker.spot == there.spots[0] and not message.contains("Out of water!")
    if message != "" { told.push_unique(message) }
    if app.game.is_between_seasons { break }
    if app.game.weather().force > 6 and not was_stormy { return told + ["A sandstorm has risen."] }
    if message.contains("You found") or message.contains("Cart stuck") { break }
  }

  told
}

// She rests first, if at all, so that some walks begin short of water.
type Errand { rests: Bool, goal: Spot }

test "any walks leave the game as the same steps by hand would, and never run her dry" (
  seed: u32,
  errands: [Errand; 16],
) {
  var app = App.new(Game.new(seed))
  for errand in errands {
    if errand.rests and not app.game.is_between_seasons { app.rest() }
    if app.game.logbook.is_lost() { return }
    if app.game.is_between_seasons { app.begin_season() }
    app.message = []
    var twin = copy app
    told = walk_by_hand(edit twin, errand.goal)
    app.walk_to(errand.goal)
    expect app.game == twin.game
    message = app.message.join(" ")
    expect Set.of(message.words().list()) == Set.of(told.join(" ").words().list())
  }
}

// --- Walks, on the screen ---

test "Enter walks to the halt just as 33 steps would" {
  expect_all(screen_past_help(7, to_the_halt), ["turn 34/160", "Water 100 (0 to the halt)"])
  expect screen_past_help(7, to_the_halt) == screen_past_help(7, "d".repeat(33))
}

test "a walk that she can't afford is refused, though single steps aren't" {
  refused = screen_past_help(7, "dzzzzzxDd\r")
  expect_all(refused, [
    "Not enough water to get there and back.",
    "turn 88/160",
    "Water 13",
    "Here:",
  ])
  expect_all(screen_past_help(7, "dzzzzzxD\r"), ["turn 93/160", "Water 8 (6 to the well)"])
  expect screen_past_help(7, "dzzzzzxD\rdd").contains("Water 6 (8 to the well)")
}

test "Enter on her own square only closes the cursor" {
  keys = each("", "aaaa", "ddddr", "dzzzzzddddddd")
  expect screen_past_help(7, keys + "x\r") == screen_past_help(7, keys)
}

test "a walk puts away the trail home, as a step does" {
  expect screen_past_help(7, "ddddrxdd\r") == screen_past_help(7, "ddddrdd")
}

test "a walk stops when the season ends, and she can look from there" {
  keys = "zzzzzzz" + to_the_halt
  expect_all(screen_past_help(7, keys), ["Before Winter", "of 4 carts got through", "enter save"])
  screen = screen_past_help(7, keys + "x")
  expect screen.contains("20E 0N: sand 0, wind") and not screen.contains("steps")
  expect screen_past_help(7, keys + "x\rcq") == screen
}

test "a walk stops when a cart gets stuck, and the dry halt is no longer home" {
  screen = screen_past_help(7, rest_through(1) + "zzzzz" + to_the_halt)
  expect_all(screen, ["turn 121/160", "Cart stuck 28 squares from the well!", "to the well)"])
}

test "a walk stops when a sandstorm rises, but goes on through one" {
  keys = rest_through(2) + "zzzz" + ".".repeat(17) + "xS\r"
  expect_all(screen_past_help(7, keys), ["turn 101/160", "Water 97", "A sandstorm has risen."])
  expect cursor_on(screen_past_help(7, keys + "x")) == (0, 3)
    and cursor_on(screen_past_help(7, keys + "xss\rx")) == (0, 5)
  expect_all(screen_past_help(7, keys + "xss\r"), ["turn 103/160", "Water 95"])
}

test "a cart that gets through doesn't stop a walk, and is reported at its end" {
  expect_all(screen_past_help(7, "z" + to_the_halt), [
    "turn 56/160",
    "(0 to the halt)",
    "The cart got through.",
  ])
}
