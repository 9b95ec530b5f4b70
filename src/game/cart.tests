test "a cart that gets through brings straw to the well, and water to the halt" {
  var game = Game { ..with_heaps([]), turn: 39, halt_has_water: false }
  game.worker = Worker { spot: road.halt, water: 10 }
  expect game.act(:wait) == [:cart_passed]
  expect game.well_straw == 7 and game.worker.water == 100
}

test "a cart that's stopped brings neither" {
  var game = Game { ..with_heaps([(road.well + 9, 6)]), turn: 39 }
  game.worker = Worker { spot: road.halt, water: 10 }
  expect game.act(:wait) == [:cart_stopped(road.well + 9)]
  expect game.well_straw == 6 and game.worker.water == 9
}

test "the carter tells her of the drift that stopped him" {
  drift = road.halt - 1
  var game = Game { ..with_heaps([(drift, 6)]), turn: 39, chart: chart.blank() }
  _ = game.act(:wait)
  expect game.chart[drift].depth >= 5
}
