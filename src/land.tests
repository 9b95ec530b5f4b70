import ./fixtures { calm, endure, level_land, pass_turn }

const strong_wind = Weather { source: :north, strength: :strong, force: 6 }
const middle = grid.at(20, 5)

fn Land.straw_count(self) -> Int { @straws.count(straw => straw is not none) }

test "a grid covers nine squares, less the road and what's off the map" {
  (center, squares) = each((middle, 9), (road.well + 5, 6), (road.well, 7), (grid.at(0, 0), 4))
  var land = level_land(0)
  land.press_grid(center)
  expect land.straw_count() == squares
}

test "a grid holds a heap that the wind would have taken" {
  patch = grid.around(grid.at(22, 5), 1)
  var bare =
    Land.new(Sand.new(List.filled_by(grid.area, spot => if patch.has(spot) { 2 } else { 0 })))
  var held = copy bare
  held.press_grid(grid.at(22, 5))
  endure(edit bare, strong_wind, 100)
  endure(edit held, strong_wind, 100)
  expect patch.all(spot => held.depth(spot) >= 2)
  expect patch.any(spot => bare.depth(spot) == 0)
}

test "drifting sand buries a grid, and a new one can be pressed on top" {
  in_stream = grid.at(15, 2)
  var land = level_land(0)
  land.press_grid(in_stream)
  endure(edit land, strong_wind, 400)
  buried = grid.around(in_stream, 1).first_where(spot => land.shelter(spot) == 0)
    else panic("nothing was buried")
  land.press_grid(in_stream)
  expect land.shelter(buried) == 7
}

test "a shrub roots, grows, shelters its neighbors and seeds the straw around it" {
  var land = level_land(1)
  land.press_grid(middle)
  land.plant(middle)
  endure(edit land, calm, 39)
  expect not land.has_shrub(middle)
  endure(edit land, calm, 1)
  expect land.has_shrub(middle) and land.shelter(middle) == 9
  endure(edit land, calm, straw.life_turns)
  expect land.straw_count() == 0 and land.shelter(middle + 2) == 4 and land.shelter(middle + 3) == 0
  expect grid.around(middle, 5).filter(spot => land.has_shrub(spot)) == grid.around(middle, 1)
}

test "straw can be renewed in its sixth season, and is gone after that" {
  var land = level_land(1)
  land.press_grid(middle)
  endure(edit land, calm, 5 * 160 - 1)
  expect not land.wants_straw(middle)
  endure(edit land, calm, 1)
  expect land.wants_straw(middle)
  endure(edit land, calm, 159)
  expect land.shelter(middle) == 7
  endure(edit land, calm, 1)
  expect land.straw_count() == 0
}

test "a grid skips a shrub" {
  var land = level_land(1)
  land.plants[middle] = :shrub(plant.Shrub { top: 4 })
  land.press_grid(middle)
  expect land.straw_count() == 8 and land.straws[middle] is none
}

// This keeps its own record of the ground, and doesn't read the seedlings' counts.
test "no shrub appears on ground that has moved in the last 40 turns" {
  var land = level_land(2), rng = random.new(each(0..8)), last_change = List.filled(grid.area, 0)
  for column in 10..25 by 3 { land.press_grid(grid.at(column, 2)) }
  for column in 10..22 { land.plant(grid.at(column, 1 + column % 3)) }
  for turn in 1..=100 {
    before = copy land
    pass_turn(edit land, Weather { source: :north, strength: :fresh, force: 4 }, edit rng)
    for spot in 0..grid.area {
      if land.depth(spot) != before.depth(spot) { last_change[spot] = turn }
      if land.has_shrub(spot) and not before.has_shrub(spot) {
        expect turn - last_change[spot] >= 40
      }
    }
  }

  expect land.shrub_count() > 0
}
