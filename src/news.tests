import ./app { App }
import ./game { Game }
import ./grid { Spot }
import ./idle
import ./player

// An action takes at most 21 turns, so it meets at most one cart. A rest stops at the first.
test "whatever one action leads to fits, and word of dropped straw or a shrub only follows it" {
  var carts: List<News?> = [none, :cart_passed]
  for spot in road.well + 1..road.halt { carts.push(:cart_stopped(spot)) }
  (found, has_rooted, is_rescued) = (each(0..=6), each(false, true), each(false, true))
  is_between_seasons = each(false, true)
  for cart in carts {
    var news = List<News>()
    if found > 0 { news.push(:found_straw(found)) }
    if is_rescued { news.push(:rescued) }
    if cart is some(item) { news.push(item) }
    line = report(news, none, is_between_seasons).join("\n")
    expect line.size <= 80
    expect line.contains("Out of water!") == is_rescued
    if cart is some(item) { expect line.contains(describe(item)) }
    if found > 0 and not is_rescued { expect line.contains("You found {found}") }

    var more = List<News>(), asides = List<Str>()
    if has_rooted { more.extend([:took_root, :took_root]) }
    if is_rescued {
      more.push(:dropped_straw(6, grid.at(39, 0)))
      asides.push("You dropped 6 bundles at 36E 10N.")
    }

    if has_rooted { asides.push("A shrub has taken root.") }
    var expected = copy line
    for aside in asides {
      longer = "{expected} {aside}"
      if not is_between_seasons or longer.size <= 80 { expected = longer.trim() }
    }

    told = report(more + news, none, is_between_seasons).join("\n")
    expect told.replace("\n", " ") == expected and told.lines().all(row => row.size <= 80)
    expect told.lines().size <= if is_between_seasons { 1 } else { 2 }
  }
}

test "every refusal fits on the line" { expect each(game.Refusal.all).message.size <= 80 }

test "a walk's news takes two rows at most, or one between seasons, and a shrub gets what's left" {
  var news = List<News>()
  for item in [News.took_root, :cart_passed, :cart_stopped(road.halt - 1), :found_straw(6)] {
    if each(false, true) { news.push(item) }
  }

  is_between_seasons = each(false, true)
  stop: Stop? = if is_between_seasons or each(false, true) { none } else { each(Stop.all) }
  told = report(news, stop, is_between_seasons).join("\n")
  expect told.lines().all(row => row.size <= 80)
  expect told.lines().size <= if is_between_seasons { 1 } else { 2 }
  if stop is some(reason) { expect told.contains(reason.message) }
  urgent = news.count(item => item is not :took_root)
  others = report(news.filter(item => item is not :took_root), stop, is_between_seasons).join("\n")
  expect told.starts_with(others)
  has_spare_row = not is_between_seasons and not others.contains("\n")
  has_room = has_spare_row or "{others.lines().last() else ""} A shrub has taken root.".size <= 80
  for item in news {
    expect told.contains(describe(item)) == match item {
      :took_root => has_room
      :cart_passed => not is_between_seasons or urgent < 3
      else => true
    }
  }
}

test "a shrub is told after the reason that a walk stopped" {
  expect report([:took_root, :cart_passed], :sandstorm, false)
    == ["The cart got through. A sandstorm has risen. A shrub has taken root."]
}

test "dropped straw is told last, and is left out if it doesn't fit beside the season's report" {
  news = [News.found_straw(1), :rescued, :dropped_straw(1, road.well + 1), :cart_passed]
  others = "Out of water! The carter took you home. The cart got through."
  expect report(news, none, false) == [others, "You dropped 1 bundle at 1E 0N."]
  expect report(news, none, true) == [others]
}

// Waits at the well until this turn, and returns whether any shrub took root meanwhile.
fn watch_until(edit game: Game, turn: Int) -> Bool {
  var has_rooted = false
  while game.turn < turn {
    before = copy game.land
    idle.for_turns(edit game, 1)
    if any spot in 0..grid.area { game.land.has_shrub(spot) and not before.has_shrub(spot) } {
      has_rooted = true
    }
  }

  has_rooted
}

// None of these changes the land, which goes on just as it would if she waited at the well.
type Key = step(grid.Direction) | rest | walk_to(Spot)

test "whatever turns a key takes, she's told last and once if a shrub took root in any of them" (
  seed: u32,
  keys: [Key; 16],
) {
  set_time_limit(120s)
  var watched = Game.new(seed)
  for _ in 0..2 { player.play_season(edit watched) }  // This leaves seedlings that are yet to root.
  var app = App { game: watched }
  for key in keys {
    if app.game.is_between_seasons { app.begin_season() }
    app.message = []
    match key {
      :step(direction) => app.act(:walk(direction))
      :rest => app.rest()
      :walk_to(goal) => app.walk_to(goal)
    }

    told = app.message.join("\n")
    sentence = "A shrub has taken root."
    others = told.trim_suffix(sentence).trim()
    has_room = not app.game.is_between_seasons or others.size + 1 + sentence.size <= 80
    has_rooted = watch_until(edit watched, app.game.turn)
    expect told.ends_with(sentence) == (has_rooted and has_room)
    expect not others.contains(sentence)
  }
}
