// How deep the sand lies on each square. It only ever changes by whole grains that move.
import bytes { Bytes }
import ./grid { Spot }

pub const max_depth = 9

pub type Depth = Int where 0 <= it <= max_depth
pub type Depths = List<Depth> where it.size == grid.area

// One grain's journey. An end that's none is outside the map.
pub type Move { pub readonly from: Spot?, pub readonly to: Spot? }
  // Sand enters and leaves only at the map's edge.
  claim if @from is none { @to is some(landing) and grid.is_edge(landing) }
  claim if @to is none { @from is some(start) and grid.is_edge(start) }

pub fn Move.between(from: Spot, to: Spot) -> Move { Move { from, to } }

pub fn Move.entering(to: Spot) -> Move {
  proved require grid.is_edge(to)

  Move { from: none, to }
}

pub fn Move.leaving(from: Spot) -> Move {
  proved require grid.is_edge(from)

  Move { from, to: none }
}

// A square is stable in a turn if no grain lands on it or leaves it.
pub fn is_stable(moves: [Move], spot: Spot) -> Bool {
  claim result == every move in moves { move.from != spot and move.to != spot }

  not moves.any(move => move.from == spot or move.to == spot)
}

// How many more of these moves end at a place than start there. None is the world outside.
pub spec fn net_gain(moves: [Move], place: Spot?) -> Int {
  moves.count(move => move.to == place) - moves.count(move => move.from == place)
}

pub type Sand { pub readonly depths: Depths }

pub Sand is Bytes

pub fn Sand.new(take depths: Depths) -> Sand { Sand { depths } }

pub fn Sand.depth(self, spot: Spot) -> Depth { @depths[spot] }

// Makes the moves in order, and returns those that were made. A grain stays where it is if its
// landing square is full, and an empty square has none to give.
pub fn Sand.carry(edit self, wanted: [Move]) -> List<Move> {
  claim every move in result { wanted.has(move) }

  // Every change in depth is a grain that moved, and the map gains just what the outside loses.
  claim every spot in 0..grid.area { @depths[spot] == old @depths[spot] + net_gain(result, spot) }
  claim @depths.sum() == (old @depths).sum() - net_gain(result, none)

  var made = List<Move>()
  for move in wanted {
    invariant @depths.sum() == (old @depths).sum() - net_gain(made, none)

    if move.from is some(from) and @depths[from] == 0 { continue }
    if move.to is some(to) and @depths[to] == max_depth { continue }
    if move.from is some(from) { @depths[from] -= 1 }
    if move.to is some(to) { @depths[to] += 1 }
    made.push(move)
  }

  made
}
