// Ground that tests in several modules start from.
import random
import ./grid { Spot }
import ./land { Land }
import ./plant
import ./road
import ./sand { Depth, Sand }
import ./weather { Weather }

pub const calm = Weather { source: :north, strength: :calm, force: 1 }

pub fn level_sand(depth: Depth) -> Sand { Sand.new(List.filled(grid.area, depth)) }

pub fn level_land(depth: Depth) -> Land { Land.new(level_sand(depth)) }

// One turn in which only the wind moves sand.
pub fn pass_turn(edit land: Land, weather: Weather, edit rng: random.Rng) {
  moves = land.blow(weather, 0, edit rng)
  land.age(moves, edit rng)
}

// Leaves the land in the same weather for this many turns.
pub fn endure(edit land: Land, weather: Weather, turns: Int) {
  var rng = random.new(1)
  for _ in 0..turns { pass_turn(edit land, weather, edit rng) }
}

// Bare ground, apart from these heaps.
pub fn land_with_heaps(heaps: [(Spot, Depth)]) -> Land {
  var depths: sand.Depths = List.filled(grid.area, 0)
  for (spot, depth) in heaps { depths[spot] = depth }
  Land.new(Sand.new(depths))
}

// Bare ground with a rooted shrub on each of these squares.
pub fn land_with_shrubs(spots: [Spot]) -> Land {
  var land = level_land(0)
  for spot in spots {
    land.press_grid(spot)
    land.plant(spot)
  }

  endure(edit land, calm, plant.rooting_turns)
  land
}

// Bare ground with one grown shrub. Its straw rots away before it can be seeded.
pub fn land_with_lone_shrub(spot: Spot) -> Land {
  var land = level_land(0)
  land.press_grid(spot)
  endure(edit land, calm, 900)
  land.plant(spot)
  endure(edit land, calm, 220)
  land
}

// The fewest shrubs that line the whole road.
pub fn full_lining() -> List<Spot> {
  var spots = List<Spot>()
  for column in 5..36 by 3 {
    spots.extend([grid.at(column, road.row - 3), grid.at(column, road.row + 1)])
  }

  spots
}
