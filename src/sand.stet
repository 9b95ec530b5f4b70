// How deep the sand lies on each square.
import ./grid { Spot }

pub const max_depth = 9

pub type Depth = Int where 0 <= it <= max_depth
pub type Depths = List<Depth> where it.size == grid.area

pub type Sand { pub readonly depths: Depths }

pub fn Sand.new(take depths: Depths) -> Sand { Sand { depths } }

pub fn Sand.depth(self, spot: Spot) -> Depth { @depths[spot] }
