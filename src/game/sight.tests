test "she sees 11 squares, or 6 in a strong wind, and 3 around a flag" {
  (strength, reach) = each((weather.Strength.fresh, 11), (weather.Strength.strong, 6))
  var game = Game.new(1)
  while game.weather().strength != strength { game.turn += weather.spell_turns }
  game.marks.set_flag(game.land.sand, road.halt)
  in_view = game.in_view()
  expect in_view[road.well + reach] and not in_view[road.well + reach + 1]
  expect in_view[road.halt - 3] and not in_view[road.halt - 4]
}

test "in a sandstorm she sees only two squares" {
  var game = Game.new(1)
  while game.weather().strength != :storm { game.turn += weather.spell_turns }
  expect game.in_view().count(is_in_view => is_in_view) == 21
}

test "a far square stays as she last saw it, unless a flag stands near it" {
  far = grid.at(30, 4)
  has_flag = each(false, true)
  var game = with_heaps([(far, 2)])
  game.chart = chart.blank()
  if has_flag { game.marks.set_flag(game.land.sand, far + 2) }
  _ = game.act(:wait)
  expect game.land.depth(far) == 2 and game.chart[far].depth == if has_flag { 2 } else { 0 }
}

test "the whole chart is brought up to date between seasons" {
  var game = Game.new(1)
  _ = game.repeat(:wait, season_turns - 1)
  expect game.chart.map(scene => scene.depth) != game.land.sand.depths
  _ = game.act(:wait)
  expect game.chart.map(scene => scene.depth) == game.land.sand.depths
}

test "the chart doesn't give away what the sand has buried" {
  var game = Game.new(1)
  expect game.caches.size == 8 and not game.chart.any(scene => scene.has_cache)
  for column in 1..grid.width by 3 { game.land.press_grid(grid.at(column, 7)) }
  _ = game.repeat(:wait, season_turns)
  var buried = 0
  for spot, pressed in game.land.straws {
    straw = pressed else continue
    is_buried = game.land.depth(spot) >= straw.base + 3
    expect (game.chart[spot].straw is none) == is_buried
    if is_buried { buried += 1 }
  }

  expect buried > 0
}
