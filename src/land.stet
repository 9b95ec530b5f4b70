// The ground, and what one turn of wind does to it.
import random { Rng }
import ./grid { Spot }
import ./sand { Depth, Move, Sand, net_gain }
import ./weather { Weather }
import ./wind

pub type Land { pub readonly sand: Sand }

pub fn Land.new(take sand: Sand) -> Land { Land { sand } }

pub fn Land.depth(self, spot: Spot) -> Depth { @sand.depth(spot) }

// Blows for one turn, and returns the grains that moved.
pub fn Land.blow(edit self, weather: Weather, stream_offset: Size, edit rng: Rng) -> List<Move> {
  // Every change in depth is a grain that moved, and the map gains just what the outside loses.
  claim every spot in 0..grid.area {
    @sand.depths[spot] == old @sand.depths[spot] + net_gain(result, spot)
  }

  claim @sand.depths.sum() == (old @sand.depths).sum() - net_gain(result, none)

  shelters: wind.Shelters = List.filled(grid.area, 0)
  @sand.carry(wind.moves(@sand, weather, shelters, stream_offset, edit rng))
}
