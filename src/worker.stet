// The worker, what she carries, and where she can walk.
import ./road
import ./grid { Spot }
import ./sand { Depth }

pub const canteen_size = 100

// A face that rises by more than this is too loose to climb.
const steepest_climb = 2

pub type Water = Int where 0 <= it <= canteen_size

pub data Worker { spot: Spot = road.well, water: Water = canteen_size }

// Returns the water that a step between these depths takes, or none if it's too steep.
pub fn step_cost(from: Depth, to: Depth) -> Int? {
  claim if result is some(cost) { 1 <= cost <= 3 }

  if to - from > steepest_climb { none } else { 1 + max(to - from, 0) }
}

// She drinks what's left, if that's less than she needs.
pub fn Worker.drink(edit self, needed: Size) { @water = max(@water - needed, 0) }

test "a climb takes more water, and a way down is always open" {
  expect step_cost(4, 4) == 1 and step_cost(4, 5) == 2 and step_cost(4, 6) == 3
  expect step_cost(4, 7) is none and step_cost(9, 0) == 1
}
