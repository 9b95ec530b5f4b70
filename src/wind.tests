const north_wind = Weather { source: :north, strength: :strong, force: 5 }
const middle = grid.at(20, 8)

fn heap(depth: sand.Depth, place: Spot = middle) -> Sand {
  Sand.new(List.filled_by(grid.area, spot => if spot == place { depth } else { 0 }))
}

fn everywhere(shelter: Shelter) -> Shelters { List.filled(grid.area, shelter) }

// Returns every move that the wind wants in 200 tries at the same ground.
fn tried_moves(ground: Sand, weather: Weather, shelters: Shelters) -> List<Move> {
  var rng = random.new(1), all = List<Move>()
  for _ in 0..200 { all.append(moves(ground, weather, shelters, 0, edit rng)) }
  all
}

fn landings(ground: Sand, shelters: Shelters, from: Spot = middle) -> Set<Spot?> {
  wanted = tried_moves(ground, north_wind, shelters)
  Set.of(wanted.filter(move => move.from == from).map(move => move.to))
}

test "the wind is stronger on a crest, and drops behind a dune" {
  expect at(heap(5), north_wind, middle) == 5 and at(heap(6), north_wind, middle) == 6
  expect [7, 9, 11, 12].map(row => at(heap(3), north_wind, grid.at(20, row))) == [5, 1, 1, 5]
}

test "a grain hops downwind, and bounces over hard ground" {
  expect landings(heap(1), everywhere(0)).keys() == [grid.at(20, 12)]
}

test "a grain drops in the first shelter that it meets" {
  var shelters = everywhere(0)
  shelters[grid.at(20, 10)] = 2
  expect landings(heap(1), shelters).keys() == [grid.at(20, 10)]
}

test "a steep heap slips, until its shelter equals the wind" {
  expect landings(heap(3), everywhere(4)).keys() == [grid.at(20, 7)]
  expect landings(heap(3), everywhere(5)).is_empty()
}

test "a grain stops at the edge, and only leaves from there" {
  near = grid.at(20, 16)
  last = grid.at(20, 17)
  expect landings(heap(1, near), everywhere(0), near).keys() == [last]
  expect landings(heap(1, last), everywhere(0), last).keys() == [none]
}

test "sand comes in on the upwind side" {
  (source, row) = each((Direction.north_west, 0), (Direction.south, 17))
  wanted = tried_moves(heap(0), Weather { ..north_wind, source }, everywhere(0))
  expect not wanted.is_empty()
  expect wanted.all(move => move.to is some(spot) and grid.row(spot) == row)
}

// How many grains come in, over 200 tries, when the map holds this many.
fn arrival_count(grains: Int) -> Int {
  ground = Sand.new(List.filled_by(grid.area, spot => if spot < grains { 1 } else { 0 }))
  tried_moves(ground, north_wind, everywhere(9)).size
}

test "sand comes about three times as fast while the map has fewer than 600 grains" {
  expect 200 < arrival_count(600) < 280 and 640 < arrival_count(599) < 800
}

test "the road has no lee" {
  expect at(heap(9, road.well + 5 - grid.width), north_wind, road.well + 5) == 5
}
