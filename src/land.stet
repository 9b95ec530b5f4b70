// The ground and what covers it, and what one turn of wind does to them.
import bytes { Bytes }
import random { Rng }
import ./chart { Chart }
import ./grid { Spot }
import ./plant { Plant, Seedling }
import ./road
import ./rulebook { roots_fairly }
import ./sand { Depth, Move, Sand, net_gain }
import ./straw { Straw }
import ./weather { Weather }
import ./wind { Shelter }

// A shrub holds its own square against any wind, and a grown one shelters those around it.
const shrub_shelter = 9
const thicket_shelter = 4

// In each turn, a shrub sprouts with one chance in this many. The same goes for its seed coming up
// on a square of straw beside it.
const sprouting_odds = 15
const seeding_odds = 200

type Plants = List<Plant?> where it.size == grid.area
type Straws = List<Straw?> where it.size == grid.area

pub type Land { pub readonly sand: Sand, pub readonly straws: Straws, pub readonly plants: Plants }
  // Only the wind and her shovel move sand.
  claim every method except [blow, throw] { @sand == old @sand }

  // Only passing turns make a shrub, or add to a seedling's count.
  claim every method except [age] {
    every spot in 0..grid.area {
      @plants[spot] == old @plants[spot]
        or (@plants[spot] is some(:seedling(new)) and new.stable_turns == 0)
    }
  }

pub Land is Bytes

pub fn Land.new(take sand: Sand) -> Land {
  Land { sand, straws: List.filled(grid.area, none), plants: List.filled(grid.area, none) }
}

// The land as she believes it to be.
pub fn Land.as_charted(chart: Chart) -> Land {
  Land {
    sand: Sand.new(chart.map(scene => scene.depth)),
    straws: chart.map(scene => scene.straw),
    plants: chart.map(scene => scene.plant),
  }
}

pub fn Land.depth(self, spot: Spot) -> Depth { @sand.depth(spot) }

pub fn Land.has_shrub(self, spot: Spot) -> Bool { @plants[spot] is some(:shrub(_)) }

pub fn Land.shrub_count(self) -> Int { @plants.count(living => living is some(:shrub(_))) }

fn Land.is_beside_grown_shrub(self, spot: Spot) -> Bool {
  claim result == rulebook.is_beside_grown_shrub(self, spot)

  grid.Direction.all.any(
    way => grid.next(spot, way) is some(near)
      and @plants[near] is some(:shrub(shrub))
      and shrub.is_grown()
  )
}

fn Land.straw_shelter(self, spot: Spot) -> Shelter {
  if @straws[spot] is some(straw) { straw.shelter(@depth(spot)) } else { 0 }
}

pub fn Land.shelter(self, spot: Spot) -> Shelter {
  claim result == rulebook.shelter(self, spot)

  // Nothing that she does can keep the wind from sweeping the road.
  claim if road.is_paved(spot) { result == 0 }

  if road.is_paved(spot) { return 0 }
  if @has_shrub(spot) { return shrub_shelter }
  max(@straw_shelter(spot), if @is_beside_grown_shrub(spot) { thicket_shelter } else { 0 })
}

pub fn Land.wants_straw(self, spot: Spot) -> Bool {
  if road.is_paved(spot) or @has_shrub(spot) { return false }
  if @straws[spot] is some(straw) { straw.needs_renewing(@depth(spot)) } else { true }
}

pub fn Land.is_grid_rooted(self, center: Spot) -> Bool {
  claim result == rulebook.is_grid_rooted(self, center)

  grid.around(center, 1).all(spot => road.is_paved(spot) or @has_shrub(spot))
}

pub fn Land.is_grid_covered(self, center: Spot) -> Bool {
  claim result == rulebook.is_grid_covered(self, center)

  not grid.around(center, 1).any(spot => @wants_straw(spot))
}

// One bundle makes a grid of three squares by three.
pub fn Land.press_grid(edit self, center: Spot) {
  // All of it is then as sheltered as fresh straw makes it, apart from the road.
  claim every spot in 0..grid.area {
    if rulebook.is_within(spot, center, 1) and not rulebook.is_road(spot) {
      rulebook.shelter(self, spot) >= 7
    } else {
      @straws[spot] == old @straws[spot]
    }
  }

  for spot in grid.around(center, 1) {
    if @wants_straw(spot) { @straws[spot] = Straw { base: @depth(spot) } }
  }
}

pub fn Land.plant(edit self, spot: Spot) {
  require @plants[spot] is none and @shelter(spot) > 0

  @plants[spot] = :seedling(Seedling { base: @depth(spot) })
}

pub fn Land.is_exposed(self, weather: Weather, spot: Spot) -> Bool {
  claim result == (rulebook.wind(@sand, weather, spot) > rulebook.shelter(self, spot))

  wind.at(@sand, weather, spot) > @shelter(spot)
}

// Moves a grain by hand. What covers the ground only feels that in `age`, as with the wind's
// grains.
pub fn Land.throw(edit self, grain: Move) {
  proved require grain.from is some(from) and @sand.depths[from] > 0
  proved require if grain.to is some(to) { @sand.depths[to] < sand.max_depth }
  claim rulebook.moves_one_grain(old self, self, grain)

  _ = @sand.carry([grain])
}

// Blows for one turn, and returns the grains that it moved.
pub fn Land.blow(edit self, weather: Weather, stream_offset: Size, edit rng: Rng) -> List<Move> {
  claim @straws == old @straws and @plants == old @plants

  // Every change in depth is a grain that moved, and the map gains just what the outside loses.
  claim every spot in 0..grid.area {
    @sand.depths[spot] == old @sand.depths[spot] + net_gain(result, spot)
  }

  claim @sand.depths.sum() == (old @sand.depths).sum() - net_gain(result, none)

  // No grain leaves a square unless the wind there beats its shelter.
  claim every move in result {
    if move.from is some(from) {
      rulebook.wind(old @sand, weather, from) > rulebook.shelter(old self, from)
    }
  }

  // So a square that's sheltered from the whole of this wind never gets shallower.
  claim every spot in 0..grid.area {
    if (old self).shelter(spot) > weather.force { @sand.depths[spot] >= old @sand.depths[spot] }
  }

  // The sand that a shrub holds is never taken, even by a sandstorm.
  claim every spot in 0..grid.area {
    if (old self).has_shrub(spot) and not road.is_paved(spot) {
      @sand.depths[spot] >= old @sand.depths[spot]
    }
  }

  // Her work isn't wasted: straw that isn't buried holds its sand in anything but a sandstorm.
  claim every spot in 0..grid.area {
    if old @straws[spot] is some(straw)
        and old @sand.depths[spot] <= straw.base
        and not road.is_paved(spot)
        and weather.force <= 6 {
      @sand.depths[spot] >= old @sand.depths[spot]
    }
  }

  // Behind a dune, any straw that shows is enough, even in a sandstorm.
  claim every spot in 0..grid.area {
    if old @straws[spot] is some(straw)
        and straw.height(old @sand.depths[spot]) > 0
        and rulebook.is_in_lee(old @sand, weather.source, spot) {
      @sand.depths[spot] >= old @sand.depths[spot]
    }
  }

  shelters: wind.Shelters = List.filled_by(grid.area, spot => @shelter(spot))
  @sand.carry(wind.moves(@sand, weather, shelters, stream_offset, edit rng))
}

// Makes the straw and the plants a turn older. `moves` is every grain that moved in that turn.
pub fn Land.age(edit self, moves: [Move], edit rng: Rng) {
  // Shrubs take root only after the ground has stayed stable for the required turns.
  claim every spot in 0..grid.area {
    roots_fairly(old @plants[spot], @plants[spot], sand.is_stable(moves, spot))
  }

  // Time lays no straw, and a seed only comes up on straw that shows beside a grown shrub.
  claim every spot in 0..grid.area {
    if old @straws[spot] is none { @straws[spot] is none }
  }

  claim every spot in 0..grid.area {
    if old @plants[spot] is none and @plants[spot] is not none {
      rulebook.straw_shelter(self, spot) > 0 and rulebook.is_beside_grown_shrub(old self, spot)
    }
  }

  for spot, edit square in @straws {
    if square is some(straw) { square = straw.after_turn(@sand.depth(spot)) }
  }

  var grown = List<Plant?>()
  for spot in 0..grid.area { grown.push(@plant_after_turn(spot, moves, edit rng)) }
  @plants = grown
}

fn Land.plant_after_turn(self, spot: Spot, moves: [Move], edit rng: Rng) -> Plant? {
  claim roots_fairly(@plants[spot], result, sand.is_stable(moves, spot))
  claim if @plants[spot] is none and result is not none {
    rulebook.straw_shelter(self, spot) > 0 and rulebook.is_beside_grown_shrub(self, spot)
  }

  if @plants[spot] is some(living) {
    sprouts = rng.below(sprouting_odds) == 0
    return living.after_turn(@depth(spot), sand.is_stable(moves, spot), sprouts)
  }

  can_seed = @straw_shelter(spot) > 0 and @is_beside_grown_shrub(spot)
  if can_seed and rng.below(seeding_odds) == 0 {
    :seedling(Seedling { base: @depth(spot) })
  } else {
    none
  }
}
