const strong_wind = Weather { source: :north, strength: :strong, force: 6 }
const middle = grid.at(20, 5)

fn level(depth: Depth) -> Land { Land.new(Sand.new(List.filled(grid.area, depth))) }

fn Land.endure(edit self, weather: Weather, turns: Int) {
  var rng = random.new(1)
  for _ in 0..turns { _ = @blow(weather, 0, edit rng) }
}

fn Land.straw_count(self) -> Int { @straws.count(straw => straw is not none) }

test "a grid covers nine squares, less the road and what's off the map" {
  (center, squares) = each((middle, 9), (road.well + 5, 6), (road.well, 7), (grid.at(0, 0), 4))
  var land = level(0)
  land.press_grid(center)
  expect land.straw_count() == squares
}

test "a grid holds a heap that the wind would have taken" {
  patch = grid.around(grid.at(22, 5), 1)
  var bare =
    Land.new(Sand.new(List.filled_by(grid.area, spot => if patch.has(spot) { 2 } else { 0 })))
  var held = copy bare
  held.press_grid(grid.at(22, 5))
  bare.endure(strong_wind, 100)
  held.endure(strong_wind, 100)
  expect patch.all(spot => held.depth(spot) >= 2)
  expect patch.any(spot => bare.depth(spot) == 0)
}

test "drifting sand buries a grid, and a new one can be pressed on top" {
  in_stream = grid.at(15, 2)
  var land = level(0)
  land.press_grid(in_stream)
  land.endure(strong_wind, 400)
  buried = grid.around(in_stream, 1).first_where(spot => land.shelter(spot) == 0)
    else panic("nothing was buried")
  land.press_grid(in_stream)
  expect land.shelter(buried) == 7
}
