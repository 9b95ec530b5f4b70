// The road, which runs east from the well to the railway halt.
import ./grid { Spot }

pub const row = 10
pub const well: Spot = grid.at(3, row)
pub const halt: Spot = grid.at(36, row)
pub const length = halt - well - 1

// The well and the halt are the road's two ends, and aren't part of it.
pub fn has(spot: Spot) -> Bool { well < spot < halt }

// Nothing is pressed or planted on the road or its ends.
pub fn is_paved(spot: Spot) -> Bool { well <= spot <= halt }
