// What she knows of the map. A square that's out of sight stays as she last saw it.
import ./grid { Spot }
import ./marks { Mark }
import ./plant { Plant }
import ./rulebook
import ./sand { Depth }
import ./straw { Straw }
import ./weather { Strength, season_turns, turn_in_season }

// She keeps watch this far around each flag that's standing.
pub const flag_sight = 3

pub table sight(strength: Strength) -> u8 {
  :calm or :breeze or :fresh => 11
  :strong                    => 6
  :storm                     => 2
}

type SeasonTurn = Int where 0 <= it < season_turns

// One square, as it looks. What the sand hides is left out.
pub data Scene {
  depth: Depth = 0,
  straw: Straw? = none,
  plant: Plant? = none,
  mark: Mark? = none,
  has_cache: Bool = false,
  // This counts from the season's start, when she saw everything. Games are only saved then, so the
  // default is right for a save that lacks it.
  seen_at: SeasonTurn = 0,
}

// Whether nothing is on it, not even footprints. Its sand may be of any depth, or none.
pub fn Scene.has_only_sand(self) -> Bool {
  @straw is none and @plant is none and @mark is none and not @has_cache
}

// How many turns ago she saw it.
pub fn Scene.age(self, turn: Size) -> Int { turn_in_season(turn) - @seen_at }

pub type Chart = List<Scene> where it.size == grid.area

pub fn blank() -> Chart { List.filled(grid.area, Scene {}) }

// Marks a round patch as being in view.
pub fn light(edit in_view: [Bool], center: Spot, reach: u8) {
  require in_view.size == grid.area
  claim every spot in 0..grid.area {
    if old in_view[spot] or (reach > 0 and rulebook.is_within(spot, center, 1)) { in_view[spot] }
  }

  for spot in grid.around(center, reach) {
    if is_in_circle(spot, center, reach) { in_view[spot] = true }
  }
}

fn is_in_circle(spot: Spot, center: Spot, reach: u8) -> Bool {
  claim if reach > 0 and rulebook.is_within(spot, center, 1) { result }

  across = grid.column(spot) - grid.column(center)
  down = grid.row(spot) - grid.row(center)
  across * across + down * down <= Int(reach) * (Int(reach) + 1)
}
