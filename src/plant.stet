// A seedling, and the shrub that it becomes if its ground stays stable.
import ./rulebook { roots_fairly }
import ./sand { Depth }

// A seedling takes root after this many stable turns in a row.
pub const rooting_turns = 40

// After this many more, a shrub shelters its neighbors and sheds seed.
const growing_turns = 80

// A seedling dies if its sand rises or falls by this much.
const fatal_shift = 2

// How far a shrub grows above the sand.
const shrub_height = 3

type StableTurns = Int where 0 <= it < rooting_turns
type Growth = Int where 0 <= it <= growing_turns
type Top = Int where 0 <= it <= sand.max_depth + shrub_height

// `base` is the depth of the sand that it was planted in.
pub data Seedling { base: Depth, stable_turns: StableTurns = 0 }

// `top` is the depth of sand that would smother it.
pub data Shrub { top: Top, growth: Growth = 0 }

pub type Plant = seedling(Seedling) | shrub(Shrub)

pub fn Shrub.is_grown(self) -> Bool { @growth == growing_turns }

// Returns it one turn later, or none if it has died. A shrub climbs with the sand, but only in a
// turn when it `sprouts`, so sand that rises fast can still smother it.
pub fn Plant.after_turn(self, depth: Depth, is_stable: Bool, sprouts: Bool) -> Plant? {
  claim roots_fairly(self, result, is_stable)

  match self {
    :seedling(seedling) => seedling.after_turn(depth, is_stable)
    :shrub(shrub) => shrub.after_turn(depth, sprouts)
  }
}

fn Seedling.after_turn(self, depth: Depth, is_stable: Bool) -> Plant? {
  if not is_stable {
    if (depth - @base).abs() >= fatal_shift { return none }
    return :seedling(Seedling { base: @base })
  }

  if @stable_turns + 1 == rooting_turns { return :shrub(Shrub { top: depth + shrub_height }) }
  :seedling(Seedling { base: @base, stable_turns: @stable_turns + 1 })
}

fn Shrub.after_turn(self, depth: Depth, sprouts: Bool) -> Plant? {
  if depth >= @top { return none }
  top = if sprouts and @top < depth + shrub_height { @top + 1 } else { @top }
  :shrub(Shrub { top, growth: min(@growth + 1, growing_turns) })
}

test "a seedling roots on its fortieth stable turn, and one grain starts the count again" {
  nearly = Plant.seedling(Seedling { base: 2, stable_turns: 39 })
  expect nearly.after_turn(2, true, false) == :shrub(Shrub { top: 5 })
  expect nearly.after_turn(each(1, 2, 3), false, false) == :seedling(Seedling { base: 2 })
  expect nearly.after_turn(each(0, 4), false, false) is none
}

test "a shrub climbs with slow sand, and is smothered by fast sand" {
  shrub = Plant.shrub(Shrub { top: 5 })
  expect shrub.after_turn(4, false, true) == :shrub(Shrub { top: 6, growth: 1 })
  expect shrub.after_turn(2, true, true) == :shrub(Shrub { top: 5, growth: 1 })
  expect shrub.after_turn(5, false, true) is none
}
