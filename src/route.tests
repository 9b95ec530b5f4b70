import random

// Improves every square from its neighbors until nothing changes.
fn plain_water(depths: Depths, start: Spot, goal: Spot) -> Int? {
  var least = Map.of_pairs([(start, 0)])
  loop {
    before = copy least
    for spot, water in before {
      for direction in [Direction.north, :east, :south, :west] {
        to = grid.next(spot, direction) else continue
        rise = depths[to] - depths[spot]
        total = water + 1 + max(rise, 0)
        if rise <= 2 and not (least.get(to) is some(known) and known <= total) { least[to] = total }
      }
    }

    if least == before { return least.get(goal) }
  }
}

test "the route can be walked, and takes as little water as any" {
  var rng = random.new(each(0..12))
  depths: Depths = List.filled_by(grid.area, _ => rng.below(6))
  (start, goal) = (rng.below(grid.area), rng.below(grid.area))
  found = find(depths, start, goal)
  expect found?.water == plain_water(depths, start, goal)
  route = found else return
  var spot = start, water = 0
  for index, step in route.steps {
    to = grid.next(spot, step) else panic("off the map")
    expect to == route.spots[index]
    water += worker.step_cost(depths[spot], depths[to]) else panic("too steep")
    spot = to
  }

  expect spot == goal and water == route.water
}

test "there's a way down into a pit, but none out of it" {
  depths: Depths = List.filled_by(grid.area, spot => if spot == 85 { 0 } else { 3 })
  expect find(depths, 87, 85)?.water == 2 and find(depths, 85, 87) is none
  expect find(depths, 85, 85) == Route { goal: 85 }
}
