// A square of straw that's pressed into the sand, and how the sand and the years wear it out.
import ./sand { Depth }
import ./weather { season_turns }
import ./wind { Shelter }

// How far fresh straw stands above the sand.
pub const full_height = 3

// Straw rots, so only shrubs make the work last.
pub const life_turns = 6 * season_turns

// Straw blows away once this much sand has gone from under it.
const undermining_depth = 2

type Age = Int where 0 <= it < life_turns

// `base` is the depth of the sand that it was pressed into.
pub data Straw { base: Depth, age: Age = 0 }

// How much of it shows above sand of this depth.
pub fn Straw.height(self, depth: Depth) -> Int {
  claim 0 <= result <= full_height

  (@base + full_height - depth).clamp(0, full_height)
}

pub fn Straw.shelter(self, depth: Depth) -> Shelter {
  height = @height(depth)
  if height == 0 { 0 } else { 2 * height + 1 }
}

// Whether it's into the last season of its life.
pub fn Straw.is_rotting(self) -> Bool { @age >= life_turns - season_turns }

pub fn Straw.needs_renewing(self, depth: Depth) -> Bool {
  @height(depth) < full_height or @is_rotting()
}

// Returns it one turn later, or none if it's gone. Buried straw stays, and may come out again.
pub fn Straw.after_turn(self, depth: Depth) -> Straw? {
  if @age + 1 == life_turns or depth <= @base - undermining_depth { return none }
  Straw { base: @base, age: @age + 1 }
}

test "straw shelters less as it's buried" {
  expect [1, 2, 3, 4, 5, 9].map(depth => Straw { base: 2 }.shelter(depth)) == [7, 7, 5, 3, 0, 0]
}

test "straw outlasts burial, but not undermining or old age" {
  expect Straw { base: 4 }.after_turn(each(3, 9)) == Straw { base: 4, age: 1 }
  expect Straw { base: 4 }.after_turn(2) is none
  expect Straw { base: 4, age: life_turns - 1 }.after_turn(4) is none
}
