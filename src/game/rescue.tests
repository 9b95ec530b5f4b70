import ../idle

test "when her water runs out, she wakes at the well some turns later" {
  var game = with_heaps([])
  _ = game.act(:walk(:north))
  game.worker.water = 2
  expect game.act(:wait) == []
  expect game.act(:wait) == [:rescued, :dropped_straw(6, road.well - grid.width)]
  expect game.worker.spot == road.well and game.worker.water == 100 and game.turn == 23
}

test "her last sip is enough to reach the well" {
  var game = with_heaps([])
  _ = game.act(:walk(:north))
  game.worker.water = 1
  expect game.act(:walk(:south)) == [] and game.worker.water == 100
}

test "a rescue doesn't skip the season's end" {
  var game = Game { ..with_heaps([]), turn: season_turns - each(1, 5) }
  game.worker = Worker { spot: 0, water: 1 }
  expect game.act(:wait).has(:rescued)
  expect game.is_between_seasons and game.turn == season_turns
}

test "she drops her straw where she falls, and can fetch what she has room for" {
  var game = Game { ..with_heaps([]), well_straw: 2 }
  game.worker = Worker { spot: road.well + 1, water: 1, bundles: 5 }
  _ = game.act(:wait)
  expect game.worker.bundles == 2
  expect game.act(:walk(:east)) == [:found_straw(4)]
  expect game.caches == [Cache { spot: road.well + 1, base: 0, bundles: 1 }]
}

test "straw that she drops lies on top of the sand, and sinks with it" {
  spot = grid.at(10, 5)
  var game = Game { ..with_heaps([(spot, 2)]), turn: season_turns - 1 }
  game.worker = Worker { spot, water: 1, bundles: 5 }
  _ = game.act(:wait)
  expect game.caches == [Cache { spot, base: 2, bundles: 5 }] and game.chart[spot].has_cache
  game.begin_season()
  idle.until(edit game, now => now.land.depth(spot) == 0)
  expect game.caches == [Cache { spot, base: 0, bundles: 5 }]
}
