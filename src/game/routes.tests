import ../sand { Depth }

test "home is the water that takes least to reach, and the well wins a tie" {
  (heap, halt_has_water, goal, water) = each(
    (0, true, road.halt, 16),
    (0, false, road.well, 17),
    (1, true, road.well, 17),
    (3, true, road.well, 17),
  )
  var game = Game { ..with_heaps([]), chart: chart.blank(), halt_has_water }
  game.chart[road.halt].depth = heap
  game.worker.spot = road.well + 17
  expect game.way_home() is some(way) and way.goal == goal and way.water == water
}

test "with the well cut off, home is the halt, but only while that has water" {
  var game = Game { ..with_heaps([]), chart: chart.blank(), halt_has_water: each(false, true) }
  game.chart[road.well].depth = 3
  game.worker.spot = road.well + 1
  expect game.way_home()?.water == if game.halt_has_water { some(32) } else { none }
}

test "there's no way home from a pit" {
  pit = grid.at(20, 5)
  var game =
    with_heaps(grid.around(pit, 1).filter(spot => spot != pit).map(spot => (spot, Depth(9))))
  game.worker = Worker { spot: pit }
  game.look_around()
  expect game.act(:head_home) fails :no_way_home
}

test "heading home goes around a drift that has come up behind her" {
  var game = with_heaps(grid.around(road.well + 20, 1).map(spot => (spot, Depth(9))))
  game.chart = chart.blank()
  game.worker = Worker { spot: road.halt }
  game.halt_has_water = false
  expect game.way_home()?.water == 33
  while game.worker.spot != road.well { expect not game.act(:head_home).has(:rescued) }
  expect game.turn > 33
  expect game.act(:head_home) fails :already_at_well
}
