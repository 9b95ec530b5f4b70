import ../fixtures
import ../plant
import ../sand { Depth }

// --- Walking and loading up ---

test "walking takes turns and water, and the well fills the canteen" {
  var game = with_heaps([(road.well + 2, 2)])
  _ = game.repeat(:walk(:east), 2)
  expect game.turn == 2 and game.worker.spot == road.well + 2 and game.worker.water == 96
  _ = game.repeat(:walk(:west), 2)
  expect game.worker.water == 100
}

test "she can't climb a steep face or leave the map" {
  var game = with_heaps([(road.well + 1, 3)])
  expect game.act(:walk(:east)) fails :too_steep
  _ = game.repeat(:walk(:west), 3)
  expect game.act(:walk(:west)) fails :off_map
}

test "planting takes 2 water and a flag takes 1, and the well replaces them all" {
  var game = with_heaps([])
  for (action, water) in [(Action.walk(:north), 99), (:press, 97), (:plant, 95), (:set_flag, 94)] {
    _ = game.act(action)
    expect game.worker.water == water
  }

  _ = game.act(:walk(:south))
  expect game.worker == Worker { spot: road.well, water: 100, bundles: 6, seedlings: 6, flags: 3 }
}

test "buried straw can't be taken until the wind uncovers it" {
  spot = grid.at(10, 5)
  var game = Game { ..with_heaps([(spot, 2)]), caches: [Cache { spot, base: 0, bundles: 3 }] }
  game.worker = Worker { spot }
  while game.land.depth(spot) > 0 {
    expect game.worker.bundles == 0
    _ = game.act(:wait)
  }

  expect game.worker.bundles == 3 and game.caches.is_empty()
}

// --- Straw and seedlings ---

test "pressing uses a bundle, which is replaced at the well" {
  var game = with_heaps([])
  _ = game.repeat(:walk(:north), 3)
  _ = game.act(:press)
  expect game.worker.bundles == 5 and game.worker.water == 95
  expect game.land.shelter(game.worker.spot) == 7
  expect game.act(:press) fails :already_gridded
  _ = game.repeat(:walk(:south), 3)
  expect game.worker.bundles == 6 and game.well_straw == 5
}

test "with no straw she can't press, until she fetches some from the halt" {
  var game = with_heaps([])
  game.worker = Worker { spot: road.halt - 1 }
  game.halt_straw = 4
  expect game.act(:press) fails :no_straw
  _ = game.act(:walk(:east))
  expect game.worker.bundles == 4 and game.halt_straw == 0
}

test "shrubs hold a grid only if they fill it, with straw under them or without" {
  center = each(grid.at(20, 5), grid.at(0, 0), road.well, road.well + 5, road.halt)
  squares = grid.around(center, 1).filter(spot => not road.is_paved(spot))
  var game = Game { ..Game.new(1), land: fixtures.land_with_shrubs(squares[1..]) }
  game.worker.spot = center
  game.land.press_grid(center)
  game.land.plant(squares[0])
  expect game.act(:press) fails :already_gridded

  // The last seedling roots, and then all of the straw rots away.
  for turns in [40, 6 * season_turns] {
    fixtures.endure(edit game.land, fixtures.calm, turns)
    expect game.act(:press) fails :already_rooted
  }

  expect game.land.straws.all(straw => straw is none)
  game.worker.bundles = 0
  expect game.act(:press) fails :no_straw
}

test "a seedling needs a free, sheltered square" {
  var game = with_heaps([])
  _ = game.repeat(:walk(:north), 2)
  expect game.act(:plant) fails :unsheltered
  _ = game.act(:press)
  _ = game.act(:plant)
  expect game.worker.seedlings == 5
  expect game.act(:plant) fails :already_planted
  expect game.repeat(:wait, 38) == [:cart_passed] and game.act(:wait) == [:took_root]
  game.worker.seedlings = 0
  expect game.act(:plant) fails :no_seedlings
}

test "nothing is planted on the road, the well or the halt, but no seedlings is told first" {
  var game = with_heaps([])
  game.worker.spot = each(road.well, road.well + 1, road.halt)
  expect game.act(:plant) fails :on_road
  game.worker.seedlings = 0
  expect game.act(:plant) fails :no_seedlings
}

// --- Flags ---

test "she has three flags, for three different squares" {
  var game = with_heaps([])
  for _ in 0..3 {
    _ = game.act(:walk(:east))
    _ = game.act(:set_flag)
    if game.worker.flags > 0 { expect game.act(:set_flag) fails :already_flagged }
  }

  _ = game.act(:walk(:east))
  expect game.act(:set_flag) fails :no_flags
}

// --- Digging ---

// She stands among these heaps, in a wind too faint to make a grain hop.
fn in_calm(spot: Spot, heaps: [(Spot, Depth)], source: Direction = :south) -> Game {
  var game = Game { ..with_heaps(heaps), turn: 3 * season_turns, worker: Worker { spot } }
  while game.weather() != (Weather { source, strength: :calm, force: 1 }) { game.seed += 1 }
  game
}

const dig_spot = grid.at(20, 5)
const north_of_dig = grid.at(20, 4)

// The seedling has no straw left, so that its square can be dug.
fn Game.add_seedling(edit self, spot: Spot, seedling: plant.Seedling) {
  var scenes = List.filled_by(grid.area, square => @scene(square))
  scenes[spot].plant = :seedling(seedling)
  @land = Land.as_charted(scenes)
}

test "a dig throws one unit downwind, for 2 water and a turn" {
  (source, to) = each(
    (Direction.south, grid.at(20, 4)),
    (Direction.south_west, grid.at(21, 4)),
    (Direction.south_east, grid.at(19, 4)),
  )
  var game = in_calm(dig_spot, [(dig_spot, 2)], source)
  expect game.act(:dig) == []
  expect game.land == fixtures.land_with_heaps([(dig_spot, 1), (to, 1)])
  expect game.turn == 481 and game.worker == Worker { spot: dig_spot, water: 98 }
}

test "sand that's thrown off the map is gone" {
  spot = each(grid.at(20, 0), grid.at(39, 5), grid.at(39, 0))
  var game = in_calm(spot, [(spot, 2)], :south_west)
  _ = game.act(:dig)
  expect game.land == fixtures.land_with_heaps([(spot, 1)])
}

test "a dig needs sand, then room downwind, and then a wind that beats the shelter" {
  (here, there, refusal) =
    each((0, 9, Refusal.no_sand), (7, 9, Refusal.piled_too_high), (7, 8, Refusal.too_sheltered))
  var game = in_calm(dig_spot, [(dig_spot, here), (north_of_dig, there)])
  game.land.press_grid(dig_spot)
  before = copy game
  expect game.act(:dig) fails found and found == refusal
  expect game == before
}

test "fresh straw can be dug only in a wind of more than 7" {
  force = each(7, 8)
  var game = Game { ..with_heaps([(dig_spot, 1)]), turn: 2 * season_turns }
  game.worker.spot = dig_spot
  game.land.press_grid(dig_spot)
  while game.weather().force != force { game.seed += 1 }
  if force == 7 {
    expect game.act(:dig) fails :too_sheltered
  } else {
    expect game.act(:dig) == [] and game.land.depth(dig_spot) == 0
  }
}

test "a seedling that's about to root starts again if she digs its square, or throws sand on it" {
  spot = each(dig_spot, north_of_dig, dig_spot + 1)
  var game = in_calm(dig_spot, [(dig_spot, 1), (north_of_dig, 1), (dig_spot + 1, 1)])
  game.add_seedling(spot, plant.Seedling { base: 1, stable_turns: 39 })
  news = game.act(:dig)
  if spot == dig_spot + 1 {
    expect news == [:took_root]
  } else {
    expect news == [] and game.land.plants[spot] == :seedling(plant.Seedling { base: 1 })
  }
}

test "a second dig kills a seedling, by baring it or by burying it" {
  spot = each(dig_spot, north_of_dig)
  var game = in_calm(dig_spot, [(dig_spot, 2)])
  game.add_seedling(spot, plant.Seedling { base: game.land.depth(spot) })
  _ = game.act(:dig)
  expect game.land.plants[spot] is not none
  _ = game.act(:dig)
  expect game.land.plants[spot] is none
}

test "digging wipes out footprints, fells a flag and uncovers lost straw, as the wind would" {
  var game = in_calm(dig_spot, [(dig_spot, 2), (north_of_dig, 1)])
  game.caches = [Cache { spot: dig_spot, base: 0, bundles: 3 }]
  game.marks.tread(game.land.sand, north_of_dig)
  game.marks.set_flag(game.land.sand, dig_spot)
  expect game.act(:dig) == []
  expect game.chart[north_of_dig].mark is none and game.chart[dig_spot].mark is some(:flag(_))
  expect game.act(:dig) == [:found_straw(3)] and game.chart[dig_spot].mark is none
}
