import ./plant { Seedling, Shrub }
import ./straw { Straw }

test "the cursor moves as far as it's told, or to the edge" (spot: Spot) {
  (direction, squares) = (each(grid.straight_directions), each(1, 5))
  var cursor = Cursor.new(spot)
  cursor.move(direction, squares)
  expect cursor.spot % 40 == (spot % 40 + squares * direction.east_by).clamp(0, 39)
  expect cursor.spot / 40 == (spot / 40 + squares * direction.south_by).clamp(0, 17)
}

test "Tab goes to the well, the halt, and then each flag, bundle and seedling in reading order" {
  var known = chart.blank(), cursor = Cursor.new(each(road.well, road.halt, 50))
  known[3].plant = :shrub(Shrub { top: 3 })
  known[4].straw = Straw { base: 0 }
  known[5].mark = :footprints
  known[50].has_cache = true
  for spot in [39, 700] { known[spot].plant = :seedling(Seedling { base: 0 }) }
  for spot in [40, road.well, road.halt, 700] { known[spot].mark = :flag(0) }
  for spot in [road.well, road.halt, 39, 40, 50, 700, road.well, road.halt] {
    cursor.jump_to_landmark(known)
    expect cursor.spot == spot
  }
}
