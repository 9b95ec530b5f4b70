// How the road is doing: whether a cart can pass, and how much of it is lined with shrubs.
import ./grid { Spot }
import ./land { Land }
import ./road
import ./rulebook

// Sand this deep stops the cart.
pub const blocking_depth = 3

// A shrub lines its own stretch of road and the two next to it, from this many rows away.
const verge_rows = 3

pub table Side | south_by: i8 {
  north        | -1
  south        | 1
}

// Returns the blocked square that's nearest to the well, or none if the road is open.
pub fn first_drift(land: Land) -> Spot? {
  claim (result is none)
    == every spot in road.well + 1..road.halt { land.depth(spot) < blocking_depth }

  for spot in road.well + 1..road.halt {
    if land.depth(spot) >= blocking_depth { return spot }
  }

  none
}

pub fn is_lined(land: Land, stretch: Spot, side: Side) -> Bool {
  require road.has(stretch)
  claim result == rulebook.is_lined(land, stretch, if side is :north { -1 } else { 1 })

  for distance in 1..=verge_rows {
    across = stretch + side.south_by * distance * grid.width
    if land.has_shrub(across - 1) or land.has_shrub(across) or land.has_shrub(across + 1) {
      return true
    }
  }

  false
}

pub fn green_percent(land: Land) -> Int {
  claim (result == 100) == rulebook.is_road_lined(land)

  var lined = 0
  for stretch in road.well + 1..road.halt {
    invariant (lined == 2 * (stretch - road.well - 1)) == every done in road.well + 1..stretch {
      rulebook.is_lined(land, done, -1) and rulebook.is_lined(land, done, 1)
    }

    lined += Side.all.count(side => is_lined(land, stretch, side))
  }

  100 * lined / (2 * road.length)
}
