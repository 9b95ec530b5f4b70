// The flags and footprints that she leaves behind her, and what the sand does to them.
import bytes { Bytes }
import ./grid { Spot }
import ./sand { Depth, Move, Sand }

// A flag is hidden by this much new sand, and falls if this much goes from under it.
const flag_height = 2
const flag_footing = 2

// A flag holds the depth of the sand that it was set in.
pub type Mark = footprints | flag(Depth)

type Squares = List<Mark?> where it.size == grid.area

pub type Marks { squares: Squares }

pub Marks is Bytes

pub fn Marks.new() -> Marks { Marks { squares: List.filled(grid.area, none) } }

// Returns the mark that shows on this square. A buried flag doesn't.
pub fn Marks.showing(self, sand: Sand, spot: Spot) -> Mark? {
  if @squares[spot] is some(:flag(base)) and sand.depth(spot) >= base + flag_height { return none }
  @squares[spot]
}

pub fn Marks.has_flag(self, sand: Sand, spot: Spot) -> Bool {
  @showing(sand, spot) is some(:flag(_))
}

pub fn Marks.set_flag(edit self, sand: Sand, spot: Spot) {
  @squares[spot] = :flag(sand.depth(spot))
}

// Hard ground takes no footprints.
pub fn Marks.tread(edit self, sand: Sand, spot: Spot) {
  if @squares[spot] is none and sand.depth(spot) > 0 { @squares[spot] = :footprints }
}

// `sand` is as these moves left it.
pub fn Marks.wear(edit self, sand: Sand, moves: [Move]) {
  for move in moves {
    if move.from is some(spot) { @disturb(spot, sand.depth(spot)) }
    if move.to is some(spot) { @disturb(spot, sand.depth(spot)) }
  }
}

fn Marks.disturb(edit self, spot: Spot, depth: Depth) {
  stands = @squares[spot] is some(:flag(base)) and depth > base - flag_footing
  if not stands { @squares[spot] = none }
}
