// The rules of NOTES.md, for claims to hold the code to.
//
// The numbers are written out here on purpose, and nothing here calls the code that it judges.
// Otherwise one slip would change both.
import ./grid { Direction, Spot }
import ./land { Land }
import ./plant { Plant }
import ./sand { Depths, Move, Sand }
import ./weather { Weather }

// The square that's this far east and south of another, or none if that's off the map.
pub spec fn offset(spot: Spot, east: Int, south: Int) -> Spot? {
  is_on_map = 0 <= spot % 40 + east < 40 and 0 <= spot / 40 + south < 18
  if is_on_map { spot + east + 40 * south } else { none }
}

pub spec fn toward(spot: Spot, direction: Direction, squares: Int) -> Spot? {
  match direction {
    :north => offset(spot, 0, -squares)
    :north_east => offset(spot, squares, -squares)
    :east => offset(spot, squares, 0)
    :south_east => offset(spot, squares, squares)
    :south => offset(spot, 0, squares)
    :south_west => offset(spot, -squares, squares)
    :west => offset(spot, -squares, 0)
    :north_west => offset(spot, -squares, -squares)
  }
}

pub spec fn is_within(spot: Spot, center: Spot, reach: Int) -> Bool {
  (spot % 40 - center % 40).abs() <= reach and (spot / 40 - center / 40).abs() <= reach
}

// She can climb this step, and it takes no more than this much water.
pub spec fn can_step(depths: Depths, from: Spot, direction: Direction, water: Int) -> Bool {
  to = toward(from, direction, 1) else return false
  depths[to] - depths[from] <= 2 and 1 + max(depths[to] - depths[from], 0) <= water
}

// The well and the halt are included.
pub spec fn is_road(spot: Spot) -> Bool { spot / 40 == 10 and 3 <= spot % 40 <= 36 }

// How much higher the sand stands this many squares upwind.
spec fn rise_upwind(sand: Sand, source: Direction, spot: Spot, squares: Int) -> Int {
  upwind = toward(spot, source, squares) else return 0
  sand.depths[upwind] - sand.depths[spot]
}

pub spec fn is_in_lee(sand: Sand, source: Direction, spot: Spot) -> Bool {
  if is_road(spot) { return false }
  rise_upwind(sand, source, spot, 1) >= 2
    or rise_upwind(sand, source, spot, 2) >= 2
    or rise_upwind(sand, source, spot, 3) >= 3
}

pub spec fn wind(sand: Sand, weather: Weather, spot: Spot) -> Int {
  if is_in_lee(sand, weather.source, spot) { return min(weather.force, 1) }
  if sand.depths[spot] >= 6 { weather.force + 1 } else { weather.force }
}

pub spec fn is_steep(sand: Sand, spot: Spot) -> Bool {
  any way in [Direction.north, :east, :south, :west] {
    toward(spot, way, 1) is some(near) and sand.depths[spot] - sand.depths[near] > 2
  }
}

pub spec fn straw_shelter(land: Land, spot: Spot) -> Int {
  straw = land.straws[spot] else return 0
  buried = land.sand.depths[spot] - straw.base
  if buried <= 0 { 7 } else if buried == 1 { 5 } else if buried == 2 { 3 } else { 0 }
}

pub spec fn is_beside_grown_shrub(land: Land, spot: Spot) -> Bool {
  any way: Direction {
    toward(spot, way, 1) is some(near)
      and land.plants[near] is some(:shrub(shrub))
      and shrub.growth == 80
  }
}

pub spec fn shelter(land: Land, spot: Spot) -> Int {
  if is_road(spot) { return 0 }
  if land.plants[spot] is some(:shrub(_)) { return 9 }
  max(straw_shelter(land, spot), if is_beside_grown_shrub(land, spot) { 4 } else { 0 })
}

// Every square of the grid around this one is road, or holds a rooted shrub.
pub spec fn is_grid_rooted(land: Land, center: Spot) -> Bool {
  every spot in 0..grid.area {
    if is_within(spot, center, 1) { is_road(spot) or land.plants[spot] is some(:shrub(_)) }
  }
}

// The same, but a square may instead have straw that's neither buried nor in its last season.
pub spec fn is_grid_covered(land: Land, center: Spot) -> Bool {
  every spot in 0..grid.area {
    if is_within(spot, center, 1) {
      is_road(spot)
        or land.plants[spot] is some(:shrub(_))
        or (land.straws[spot] is some(straw)
          and land.sand.depths[spot] <= straw.base
          and straw.age < 5 * 160)
    }
  }
}

// The rule for one square over one turn. A seedling's count only goes up by one, in a stable turn.
// A shrub only comes from a seedling that has reached the full count, and such a one always roots.
pub spec fn roots_fairly(before: Plant?, after: Plant?, is_stable: Bool) -> Bool {
  if before is some(:shrub(_)) { return after is not some(:seedling(_)) }
  count = if before is some(:seedling(was)) and is_stable { was.stable_turns + 1 } else { 0 }
  match after {
    some(:shrub(_)) => count == 40
    some(:seedling(now)) => now.stable_turns == count
    none => count == 0
  }
}

// The same rule over many turns, with no word of a seedling's count. `history` is what a square
// held after each turn, starting from when it was bare or newly planted.
pub proof fn roots_only_after_forty_stable_turns(history: [Plant?], was_stable: [Bool]) {
  require history.size == was_stable.size + 1
  require history[0] is none or (history[0] is some(:seedling(new)) and new.stable_turns == 0)
  require every turn, is_stable in was_stable {
    roots_fairly(history[turn], history[turn + 1], is_stable)
  }

  claim every turn in 1..history.size {
    if history[turn] is some(:shrub(_)) and history[turn - 1] is not some(:shrub(_)) {
      turn >= 40 and every earlier in turn - 40..turn { was_stable[earlier] }
    }
  }

  prove every turn in 0..history.size {
    if history[turn] is some(:seedling(seedling)) {
      seedling.stable_turns <= turn
        and every earlier in turn - seedling.stable_turns..turn { was_stable[earlier] }
    }
  }
}

// All that she can do to the land without digging. She moves no sand, makes no shrub, and can't add
// to a seedling's count. She can only plant where there's shelter.
pub spec fn is_handiwork(before: Land, after: Land) -> Bool {
  after.sand == before.sand and every spot in 0..grid.area {
    after.plants[spot] == before.plants[spot]
      or (before.plants[spot] is none
        and shelter(before, spot) > 0
        and after.plants[spot] is some(:seedling(new))
        and new.stable_turns == 0)
  }
}

pub spec fn downwind(weather: Weather, spot: Spot) -> Spot? { toward(spot, weather.source, -1) }

pub spec fn is_full_downwind(sand: Sand, weather: Weather, spot: Spot) -> Bool {
  downwind(weather, spot) is some(to) and sand.depths[to] == 9
}

// One unit has gone from where this grain starts to where it ends, and nothing else has changed.
pub spec fn moves_one_grain(before: Land, after: Land, grain: Move) -> Bool {
  after.straws == before.straws and after.plants == before.plants and every spot in 0..grid.area {
    after.sand.depths[spot] - before.sand.depths[spot]
      == (if grain.to == spot { 1 } else { 0 }) - (if grain.from == spot { 1 } else { 0 })
  }
}

// A dig's grain goes one square downwind, and only from where the wind beats the shelter.
pub spec fn is_fair_throw(land: Land, weather: Weather, spot: Spot, grain: Move) -> Bool {
  grain.from == spot
    and grain.to == downwind(weather, spot)
    and wind(land.sand, weather, spot) > shelter(land, spot)
}

// No sand is 3 deep between the well and the halt.
pub spec fn is_road_open(land: Land) -> Bool {
  every stretch in 10 * 40 + 4..10 * 40 + 36 { land.sand.depths[stretch] < 3 }
}

// A shrub lines three squares of road on its own side, from up to three rows away.
pub spec fn is_lined(land: Land, stretch: Int, south_by: Int) -> Bool {
  has_shrub_near(land, stretch + 40 * south_by)
    or has_shrub_near(land, stretch + 80 * south_by)
    or has_shrub_near(land, stretch + 120 * south_by)
}

spec fn has_shrub_near(land: Land, middle: Int) -> Bool {
  any spot in middle - 1..middle + 2 { land.plants.get(spot) is some(some(:shrub(_))) }
}

pub spec fn is_road_lined(land: Land) -> Bool {
  every stretch in 10 * 40 + 4..10 * 40 + 36 {
    is_lined(land, stretch, -1) and is_lined(land, stretch, 1)
  }
}
