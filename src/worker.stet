// The worker, what she carries, and where she can walk.
import ./road
import ./grid { Spot }
import ./sand { Depth }

pub const canteen_size = 100
pub const max_bundles = 6
pub const max_seedlings = 6
pub const max_flags = 3

// A face that rises by more than this is too loose to climb.
const steepest_climb = 2

pub type Water = Int where 0 <= it <= canteen_size
pub type Bundles = Int where 0 <= it <= max_bundles
pub type Seedlings = Int where 0 <= it <= max_seedlings
pub type Flags = Int where 0 <= it <= max_flags

pub data Worker {
  spot: Spot = road.well,
  water: Water = canteen_size,
  bundles: Bundles = 0,
  seedlings: Seedlings = max_seedlings,
  flags: Flags = max_flags,
}

// Returns the water that a step between these depths takes, or none if it's too steep.
pub fn step_cost(from: Depth, to: Depth) -> Int? {
  claim if result is some(cost) { 1 <= cost <= 3 }

  if to - from > steepest_climb { none } else { 1 + max(to - from, 0) }
}

// She drinks what's left, if that's less than she needs.
pub fn Worker.drink(edit self, needed: Size) { @water = max(@water - needed, 0) }

// Takes as many bundles from a pile as she can carry.
pub fn Worker.load_straw(edit self, edit pile: Size) {
  claim @bundles + pile == old @bundles + old pile
  claim @bundles == max_bundles or pile == 0

  taken = min(pile, max_bundles - @bundles)
  @bundles += taken
  pile -= taken
}

test "a climb takes more water, and a way down is always open" {
  expect step_cost(4, 4) == 1 and step_cost(4, 5) == 2 and step_cost(4, 6) == 3
  expect step_cost(4, 7) is none and step_cost(9, 0) == 1
}
