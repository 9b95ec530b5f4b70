// What she knows of the map. A square that's out of sight stays as she last saw it.
import ./grid { Spot }
import ./marks { Mark }
import ./plant { Plant }
import ./sand { Depth }
import ./straw { Straw }
import ./weather { Strength, season_turns }

// She keeps watch this far around each flag that's standing.
pub const flag_sight = 3

pub table sight(strength: Strength) -> u8 {
  :calm or :breeze or :fresh => 11
  :strong                    => 6
  :storm                     => 2
}

type SeasonTurn = Int where 0 <= it < season_turns

// One square, as it looks. What the sand hides is left out.
pub data Scene {
  depth: Depth = 0,
  straw: Straw? = none,
  plant: Plant? = none,
  mark: Mark? = none,
  has_cache: Bool = false,
  // This counts from the season's start, when she saw everything. Games are only saved then, so the
  // default is right for a save that lacks it.
  seen_at: SeasonTurn = 0,
}

// How many turns ago she saw it.
pub fn Scene.age(self, turn: Size) -> Int { turn % season_turns - @seen_at }

pub type Chart = List<Scene> where it.size == grid.area

pub fn blank() -> Chart { List.filled(grid.area, Scene {}) }

// Marks a round patch as being in view.
pub fn light(edit in_view: [Bool], center: Spot, reach: u8) {
  for spot in grid.around(center, reach) {
    across = grid.column(spot) - grid.column(center)
    down = grid.row(spot) - grid.row(center)
    if across * across + down * down <= Int(reach) * (reach + 1) { in_view[spot] = true }
  }
}
