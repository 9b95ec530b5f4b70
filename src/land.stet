// The ground and what covers it, and what one turn of wind does to them.
import random { Rng }
import ./grid { Spot }
import ./road
import ./sand { Depth, Move, Sand, net_gain }
import ./straw { Straw }
import ./weather { Weather }
import ./wind { Shelter }

type Straws = List<Straw?> where it.size == grid.area

pub type Land { pub readonly sand: Sand, pub readonly straws: Straws }
  // Only the wind moves sand.
  claim every method except [blow] { @sand == old @sand }

pub fn Land.new(take sand: Sand) -> Land { Land { sand, straws: List.filled(grid.area, none) } }

pub fn Land.depth(self, spot: Spot) -> Depth { @sand.depth(spot) }

pub fn Land.shelter(self, spot: Spot) -> Shelter {
  if @straws[spot] is some(straw) { straw.shelter(@depth(spot)) } else { 0 }
}

pub fn Land.wants_straw(self, spot: Spot) -> Bool {
  if road.is_paved(spot) { return false }
  if @straws[spot] is some(straw) { straw.needs_renewing(@depth(spot)) } else { true }
}

// One bundle makes a grid of three squares by three.
pub fn Land.press_grid(edit self, center: Spot) {
  for spot in grid.around(center, 1) {
    if @wants_straw(spot) { @straws[spot] = Straw { base: @depth(spot) } }
  }
}

// Blows for one turn, and returns the grains that moved.
pub fn Land.blow(edit self, weather: Weather, stream_offset: Size, edit rng: Rng) -> List<Move> {
  // Every change in depth is a grain that moved, and the map gains just what the outside loses.
  claim every spot in 0..grid.area {
    @sand.depths[spot] == old @sand.depths[spot] + net_gain(result, spot)
  }

  claim @sand.depths.sum() == (old @sand.depths).sum() - net_gain(result, none)

  // No grain leaves a square unless the wind there beats its shelter.
  claim every move in result {
    if move.from is some(from) { wind.at(old @sand, weather, from) > (old self).shelter(from) }
  }

  // So a square that's sheltered from the whole of this wind never gets shallower.
  claim every spot in 0..grid.area {
    if (old self).shelter(spot) > weather.force { @sand.depths[spot] >= old @sand.depths[spot] }
  }

  shelters: wind.Shelters = List.filled_by(grid.area, spot => @shelter(spot))
  moves = @sand.carry(wind.moves(@sand, weather, shelters, stream_offset, edit rng))
  for spot, edit square in @straws {
    if square is some(straw) { square = straw.after_turn(@sand.depth(spot)) }
  }

  moves
}
