import ../idle
import ../player

test "after two years, the sand still stands in dunes" {
  var game = Game.new(each(1, 2, 3)), news = List<News>()
  for _ in 0..8 * season_turns { game.pass_turn(edit news) }
  depths = game.land.sand.depths
  expect depths.count(depth => depth >= 4) >= 30 and depths.count(depth => depth == 0) >= 150
}

test "her footprints and her flag go with the sand that they stood on" {
  spot = grid.at(10, 5)
  has_flag = each(false, true)
  var game = with_heaps([(spot, 2)])
  game.worker = Worker { spot }
  if has_flag { _ = game.act(:set_flag) }
  _ = game.act(:walk(:east))
  expect game.chart[spot].mark == if has_flag { marks.Mark.flag(2) } else { :footprints }
  idle.until(edit game, now => now.land.depth(spot) == 0)
  expect game.scene(spot).mark is none
}

test "a shrub that takes root is news, even if another dies in that turn" {
  var game = Game.new(7)
  for _ in 0..4 { player.play_season(edit game) }
  game.begin_season()
  _ = game.repeat(:wait, 27)
  before = copy game.land
  news = game.act(:wait)
  expect game.land.shrub_count() == before.shrub_count()
  expect any spot in 0..grid.area { game.land.has_shrub(spot) and not before.has_shrub(spot) }
  expect news == [:took_root]
}

test "as a corridor grows, she hears of a rooting in just the turns when a seedling roots" {
  var game = Game.new(u32(each(1..=6)))
  for _ in 0..3 { player.play_season(edit game) }
  for _ in 0..4 * season_turns {
    if game.is_between_seasons { game.begin_season() }
    seedlings = List
      .filled_by(grid.area, spot => Spot(spot))
      .filter(spot => game.land.plants[spot] is some(:seedling(_)))
    news = game.act(:wait)
    expect news.has(:took_root) == seedlings.any(spot => game.land.has_shrub(spot))
  }
}
