import ./fixtures { full_lining, land_with_heaps, land_with_shrubs }

test "three units of sand on the road stop the cart" {
  spot = each(road.well + 1, road.halt - 1)
  expect first_drift(land_with_heaps([(spot, 2)])) is none
  expect first_drift(land_with_heaps([(spot, 3)])) == spot
}

test "sand at the well, at the halt or beside the road doesn't" {
  spot = each(road.well, road.halt, grid.at(20, road.row - 1))
  expect first_drift(land_with_heaps([(spot, 9)])) is none
}

test "a shrub lines three stretches on its own side, from up to three rows away" {
  (row, lined) = each((7, [false, true, true, true, false]), (6, [false; 5]))
  land = land_with_shrubs([grid.at(20, row)])
  stretches = [18, 19, 20, 21, 22].map(column => grid.at(column, road.row))
  expect stretches.map(stretch => is_lined(land, stretch, :north)) == lined
  expect not stretches.any(stretch => is_lined(land, stretch, :south))
}

test "one gap keeps the corridor short of 100%" {
  expect green_percent(land_with_shrubs([])) == 0
  expect green_percent(land_with_shrubs(full_lining())) == 100
  expect green_percent(land_with_shrubs(full_lining()[1..])) == 95
}
