import ./app { App }
import ./game { Game }
import ./grid { Spot }
import ./idle
import ./player
import ./screens { cursor_by, cursor_on, frame_after, idle_season, screen_past_help }

// --- The rows of a report ---

// What a key led to, apart from dropped straw and shrubs.
data Outcome { news: List<News>, stop: Stop? = none, is_walk: Bool = false }

// An action takes at most 21 turns, so it meets at most one cart. A rest stops at the first.
fn each_action() -> Outcome {
  var news = List<News>()
  found = each(0..=6)
  if found > 0 { news.push(:found_straw(found)) }
  if each(false, true) { news.push(:rescued) }
  carts: List<News> =
    List.filled_by(road.length, past => News.cart_stopped(road.well + 1 + past)) + [:cart_passed]
  if each(false, true) { news.push(each(carts)) }
  Outcome { news }
}

// A walk may meet several carts. These are the longest of its sentences.
fn each_walk(is_between_seasons: Bool) -> Outcome {
  var news = List<News>()
  for item in [News.cart_passed, :cart_stopped(road.halt - 1), :found_straw(6)] {
    if each(false, true) { news.push(item) }
  }

  stop: Stop? = if is_between_seasons or each(false, true) { none } else { each(Stop.all) }
  Outcome { news, stop, is_walk: true }
}

test "whatever a key leads to is told and fits, and dropped straw or a shrub only gets what's left" {
  is_between_seasons = each(false, true)
  max_rows = if is_between_seasons { 1 } else { 2 }
  outcome = if each(false, true) { each_walk(is_between_seasons) } else { each_action() }
  is_rescued = outcome.news.has(:rescued)
  var sentences = outcome.news.filter_map(item => match item {
    :found_straw(_) if is_rescued => none
    :cart_passed if outcome.is_walk and is_between_seasons and outcome.news.size == 3 => none
    else => some(describe(item))
  })

  if outcome.stop is some(reason) { sentences.push(reason.message) }
  var rows = report(outcome.news, outcome.stop, is_between_seasons)
  expect rows.join(" ") == sentences.join(" ")
  expect rows.size <= if outcome.is_walk { max_rows } else { 1 }

  var minor = List<News>(), asides = List<Str>()
  has_rooted = each(false, true)
  if has_rooted { minor.extend([:took_root, :took_root]) }
  if is_rescued {
    minor.push(:dropped_straw(6, grid.at(39, 0)))
    asides.push("You dropped 6 bundles at 36E 10N.")
  }

  if has_rooted { asides.push("A shrub has taken root.") }
  for aside in asides {
    if edit rows.last() is some(row) and "{row} {aside}".size <= 80 {
      row.add(" {aside}")
    } else if rows.size < max_rows {
      rows.push(aside)
    } else {
      // During a season, one action's asides always fit.
      expect outcome.is_walk or is_between_seasons
    }
  }

  expect report(minor + outcome.news, outcome.stop, is_between_seasons) == rows
  expect rows.all(row => row.size <= 80)
}

test "each item has its sentence" {
  found = each(2..=6)
  expect describe(:found_straw(1)) == "You found 1 lost bundle."
  expect describe(:found_straw(found)) == "You found {found} lost bundles."
  expect describe(:rescued) == "Out of water! The carter took you home."
  expect describe(:cart_passed) == "The cart got through."
  expect describe(:cart_stopped(road.well + 1)) == "Cart stuck 1 square from the well!"
}

test "every refusal fits on the line" { expect each(game.Refusal.all).message.size <= 80 }

test "a shrub is told after the reason that a walk stopped" {
  expect report([:took_root, :cart_passed], :sandstorm, false)
    == ["The cart got through. A sandstorm has risen. A shrub has taken root."]
}

test "dropped straw is told last, and is left out if it doesn't fit beside the season's report" {
  news = [News.found_straw(1), :rescued, :dropped_straw(1, road.well + 1), :cart_passed]
  others = "Out of water! The carter took you home. The cart got through."
  expect report(news, none, false) == [others, "You dropped 1 bundle at 1E 0N."]
  expect report(news, none, true) == [others]
}

// --- Whole keys ---

// Waits at the well until this turn, and returns whether any shrub took root meanwhile.
fn watch_until(edit game: Game, turn: Int) -> Bool {
  var has_rooted = false
  while game.turn < turn {
    before = copy game.land
    idle.for_turns(edit game, 1)
    if any spot in 0..grid.area { game.land.has_shrub(spot) and not before.has_shrub(spot) } {
      has_rooted = true
    }
  }

  has_rooted
}

// None of these changes the land, which goes on just as it would if she waited at the well.
type Key = step(grid.Direction) | rest | walk_to(Spot)

test "whatever turns a key takes, she's told last and once if a shrub took root in any of them" (
  seed: u32,
  keys: [Key; 16],
) {
  set_time_limit(120s)
  var watched = Game.new(seed)
  for _ in 0..2 { player.play_season(edit watched) }  // This leaves seedlings that are yet to root.
  var app = App { game: watched }
  for key in keys {
    if app.game.is_between_seasons { app.begin_season() }
    app.message = []
    match key {
      :step(direction) => app.act(:walk(direction))
      :rest => app.rest()
      :walk_to(goal) => app.walk_to(goal)
    }

    told = app.message.join("\n")
    sentence = "A shrub has taken root."
    others = told.trim_suffix(sentence).trim()
    has_room = not app.game.is_between_seasons or others.size + 1 + sentence.size <= 80
    has_rooted = watch_until(edit watched, app.game.turn)
    expect told.ends_with(sentence) == (has_rooted and has_room)
    expect not others.contains(sentence)
  }
}

// --- On the screen ---

test "a shrub that takes root during a walk is told after the walk's other news" {
  screen = screen_past_help(7, "ww pss" + ".".repeat(29) + cursor_by(12, 0) + "\r")
  expect screen.contains("turn 48/160")
  expect screen.lines()[22] == "The cart got through. A shrub has taken root."
}

test "a shrub that takes root partway through a rest is told at its end" {
  screen = screen_past_help(7, "ww psszzz")
  expect screen.contains("turn 61/160") and screen.lines()[22] == "A shrub has taken root."
}

test "a rescue is reported, and so is the straw that she gets back" {
  rescued = "d" + ".".repeat(99)
  expect screen_past_help(1, rescued).contains("Out of water! The carter took you home.")
  expect screen_past_help(1, rescued + "w ds").contains("You found 1 lost bundle.")
}

test "a rescue leaves room to say where the cart is stuck" {
  screen = screen_past_help(1, idle_season + "ca" + ".".repeat(99))
  expect screen.contains("Out of water!") and screen.contains("32 squares from the well!")
}

test "what she does with her last water is on her map, and she's told of the straw that she drops" {
  keys = "d".repeat(20) + "ww " + ".".repeat(74) + "p"
  screen = screen_past_help(7, keys)
  rows = screen.lines()
  expect rows[0].contains("turn 119/160") and cursor_on(screen_past_help(7, keys + "x")) == (0, 0)
  expect rows[10].char_list()[46..48] == ['[', ']']
  expect screen_past_help(7, keys + "x\t\t\t").lines()[21]
    == "20E 2N: sand 0, seen 20 turns ago. A seedling."
  expect rows[22] == "Out of water! The carter took you home. You dropped 5 bundles at 20E 2N."
}

test "word of dropped straw takes the place of the hints if it needs to, until the next key" {
  keys = ".".repeat(10) + "d" + ".".repeat(99)
  expect screen_past_help(7, keys).contains("turn 131/160")
  expect screen_past_help(7, keys).lines()[22..] == [
    "Out of water! The carter took you home. The cart got through.",
    "You dropped 6 bundles at 1E 0N.",
  ]
  expect screen_past_help(7, keys + ".").lines()[23] == screen_past_help(7, "").lines()[23]
}

test "if a rescue ends the season, her dropped straw is on the map though there's no room to say so" {
  rows = screen_past_help(7, ".".repeat(50) + "d" + ".".repeat(99)).lines()
  expect rows[0].starts_with("Before Winter, year 1")
  expect rows[22] == "Out of water! The carter took you home. The cart got through."
  expect rows[12].char_list()[8..10] == ['[', ']']
}

test "news that needs a second row takes the place of the hints" {
  var app = App { game: Game.new(7), message: ["First.", "Second."] }
  expect frame_after(edit app, "").text().lines()[22..] == ["First.", "Second."]
}
