// The wind near the ground, and the grains that it moves in one turn.
import random { Rng }
import ./grid { Direction, Spot }
import ./road
import ./rulebook
import ./sand { Move, Sand }
import ./weather { Weather, season_turns }

// The strongest wind that a square's sand can stand.
pub type Shelter = Int where 0 <= it <= 9
pub type Shelters = List<Shelter> where it.size == grid.area

// The wind blows one harder over sand that's this deep.
const crest_depth = 6

// What's left of any wind behind a dune, and how many squares that reaches.
const lee_force = 1
const lee_length = 3

// Sand slips down a face that's steeper than this.
const steepest_rest = 2

const longest_hop = 4

// New sand comes in streams, which are this many columns wide and begin this many apart.
const stream_width = 5
const stream_spacing = 13

// The streams move this many columns with each season, so that new dunes form in new places.
const stream_shift = 5

// While the map holds less sand than this, which is about the least that a new desert has, new sand
// comes this many times as fast. The usual streams only feed dunes that are already there, so a
// desert that had once blown bare would leave the road open for good.
const scarce_sand = 600
const surge = 3

// A lee needs a drop of two units, or of one for each square that it reaches.
//
// The wind funnels along the road, so that has no lee. Otherwise a drift between two banks of
// shrubs could never be cleared.
fn is_in_lee(sand: Sand, source: Direction, spot: Spot) -> Bool {
  claim result == rulebook.is_in_lee(sand, source, spot)

  if road.is_paved(spot) { return false }
  var upwind = spot
  for distance in 1..=lee_length {
    upwind = grid.next(upwind, source) else return false
    if sand.depth(upwind) - sand.depth(spot) >= max(distance, 2) { return true }
  }

  false
}

// The wind that a square's shelter has to stand.
pub fn at(sand: Sand, weather: Weather, spot: Spot) -> Int {
  claim result == rulebook.wind(sand, weather, spot)
  claim 0 <= result <= weather.force + 1

  if is_in_lee(sand, weather.source, spot) { return min(weather.force, lee_force) }
  if sand.depth(spot) >= crest_depth { weather.force + 1 } else { weather.force }
}

// One square downwind, which may be off the map.
pub fn short_hop(weather: Weather, from: Spot) -> Move {
  claim result.from == from and result.to == rulebook.downwind(weather, from)

  to = grid.next(from, weather.source.opposite()) else return Move.leaving(from)
  Move.between(from, to)
}

// Returns the lowest neighbor that this square's sand is too steep above.
fn slip_target(sand: Sand, spot: Spot) -> Spot? {
  var target: Spot? = none, lowest = sand.depth(spot) - steepest_rest
  for direction in grid.straight_directions {
    if grid.next(spot, direction) is some(neighbor) and sand.depth(neighbor) < lowest {
      (target, lowest) = (neighbor, sand.depth(neighbor))
    }
  }

  target
}

// How strongly a square draws a landing grain. Hollows among deep sand draw most, which is what
// keeps a dune together as it moves. Without this, dunes spread into a thin sheet within a season.
fn pull(sand: Sand, spot: Spot) -> Int {
  around =
    Direction.all.sum(way => if grid.next(spot, way) is some(near) { sand.depth(near) } else { 0 })
  around - 4 * sand.depth(spot)
}

// A grain bounces on over hard ground, and drops at once in any shelter. In the open it may roll
// one square to the side.
fn landing(sand: Sand, weather: Weather, shelters: Shelters, first: Spot) -> Spot {
  var spot = first
  for _ in 1..longest_hop {
    if shelters[spot] > 0 or sand.depth(spot) > 0 or is_in_lee(sand, weather.source, spot) { break }
    spot = grid.next(spot, weather.source.opposite()) else break
  }

  if shelters[spot] > 0 { return spot }
  var best = spot
  for side in [Direction.west, Direction.east] {
    if grid.next(spot, side) is some(beside) and pull(sand, beside) > pull(sand, best) {
      best = beside
    }
  }

  best
}

// Returns the grain that leaves this square in this turn, if one does.
fn departure(sand: Sand, weather: Weather, shelters: Shelters, spot: Spot, edit rng: Rng) -> Move? {
  claim if result is some(move) {
    move.from == spot and at(sand, weather, spot) > shelters[spot]
  }

  // A steep face always slips, if the wind beats its shelter.
  claim if rulebook.is_steep(sand, spot) and at(sand, weather, spot) > shelters[spot] {
    result is some(move) and move.to is some(below) and sand.depth(spot) - sand.depth(below) > 2
  }

  excess = at(sand, weather, spot) - shelters[spot]
  if excess <= 0 or sand.depth(spot) == 0 { return none }
  if slip_target(sand, spot) is some(below) { return Move.between(spot, below) }
  if rng.below(100) >= hop_percent(excess) { return none }
  first = grid.next(spot, weather.source.opposite()) else return Move.leaving(spot)
  Move.between(spot, landing(sand, weather, shelters, first))
}

// The chance that a grain hops, when the wind beats the shelter by this much.
fn hop_percent(excess: Int) -> Int { 2 * (excess - 1) }

// How far the streams of new sand are shifted along the edge, in this desert and turn.
pub fn stream_offset_at(seed: u32, turn: Size) -> Size {
  seed + stream_shift * (turn / season_turns)
}

// Sand comes in over the north or the south edge, whichever is upwind. It comes in streams, which
// build new dunes. `stream_offset` shifts them along the edge.
fn arrivals(sand: Sand, weather: Weather, stream_offset: Size, edit rng: Rng) -> List<Move> {
  claim every move in result { move.from is none }

  row = if weather.source.south_by < 0 { 0 } else { grid.height - 1 }
  percent = hop_percent(weather.force) * if sand.depths.sum() < scarce_sand { surge } else { 1 }
  var moves = List<Move>()
  for column in 0..grid.width {
    is_in_stream = (column + stream_offset) % stream_spacing < stream_width
    if is_in_stream and rng.below(100) < percent { moves.push(Move.entering(grid.at(column, row))) }
  }

  moves
}

// Returns the moves that the wind wants to make in one turn.
pub fn moves(
  sand: Sand,
  weather: Weather,
  shelters: Shelters,
  stream_offset: Size,
  edit rng: Rng,
) -> List<Move> {
  claim every move in result {
    if move.from is some(from) { at(sand, weather, from) > shelters[from] }
  }

  var wanted = arrivals(sand, weather, stream_offset, edit rng)
  for spot in 0..grid.area {
    if departure(sand, weather, shelters, spot, edit rng) is some(move) { wanted.push(move) }
  }

  wanted
}
