// Finds the way across the dunes that takes the least water.
import ./grid { Direction, Spot }
import ./rulebook
import ./sand { Depths }
import ./worker

// `spots` are the squares that the steps lead to, in order.
pub data Route { goal: Spot, steps: List<Direction> = [], spots: List<Spot> = [], water: Int = 0 }

// The best way that's known from one square to the goal.
type Way { water: Int, first_step: Direction? }

fn is_cheaper(a: (Int, Spot), b: (Int, Spot)) -> Bool { a < b }

// Returns none if steep faces cut off every way. This is Dijkstra's search, from the goal backward.
pub fn find(depths: Depths, start: Spot, goal: Spot) -> Route? {
  // This runs for every screen, so a fault here would leave her stuck.
  claim terminates
  claim never panics

  // A route to another square has a first step that she can take, and its price covers that.
  claim if result is some(route) {
    route.water >= 0 and (start == goal or starts_well(route, depths, start))
  }

  var ways: List<Way?> = List.filled(grid.area, none), frontier = Heap<(Int, Spot)>()
  ways[goal] = Way { water: 0, first_step: none }
  frontier.push((0, goal), is_cheaper)
  while frontier.pop(is_cheaper) is some((water, spot)) {
    invariant leads_onward(ways) and is_bounded(ways, frontier.items())
    invariant covers_first_steps(ways, depths, goal)
    decreases room_to_improve(ways) + frontier.size

    spec work_left = room_to_improve(ways) + frontier.size
    if spot == start { return follow(ways, start, goal, water) }
    for direction in grid.straight_directions {
      invariant leads_onward(ways) and is_bounded(ways, frontier.items())
      invariant covers_first_steps(ways, depths, goal)
      invariant ways[spot] is some(way) and way.water <= water <= most_water(ways)
      invariant room_to_improve(ways) + frontier.size <= work_left

      from = grid.next(spot, direction) else continue
      total = water + (worker.step_cost(depths[from], depths[spot]) else continue)
      if ways[from] is some(known) and known.water <= total { continue }
      ways[from] = Way { water: total, first_step: direction.opposite() }
      frontier.push((total, from), is_cheaper)
    }
  }

  none
}

fn follow(ways: [Way?], start: Spot, goal: Spot, water: Int) -> Route {
  proved require leads_onward(ways)
  claim terminates
  claim never panics
  claim result.water == water and result.steps.first() == ways[start]?.first_step

  var route = Route { goal, water }, spot = start
  while ways[spot] is some(way) and way.first_step is some(step) {
    invariant if route.steps.is_empty() {
      spot == start
    } else {
      route.steps.first() == ways[start]?.first_step
    }

    decreases water_of(ways[spot])

    spot = grid.next(spot, step) else panic("a way leads off the map")
    route.steps.push(step)
    route.spots.push(spot)
  }

  route
}

pub spec fn starts_well(route: Route, depths: Depths, start: Spot) -> Bool {
  route.steps.first() is some(step) and rulebook.can_step(depths, start, step, route.water)
}

spec fn covers_first_steps(ways: [Way?], depths: Depths, goal: Spot) -> Bool {
  ways.size == grid.area and every spot in 0..grid.area {
    if ways[spot] is some(way) and spot != goal {
      way.first_step is some(step) and rulebook.can_step(depths, spot, step, way.water)
    }
  }
}

// Each first step leads to a square whose way takes less water, so no way goes in a circle.
spec fn leads_onward(ways: [Way?]) -> Bool {
  ways.size == grid.area and every spot in 0..grid.area {
    if ways[spot] is some(way) and way.first_step is some(step) {
      rulebook.toward(spot, step, 1) is some(next)
        and ways[next] is some(rest)
        and 0 <= rest.water < way.water
    }
  }
}

// A step takes at most 3 water, and a way only crosses squares that have been reached.
spec fn most_water(ways: [Way?]) -> Int { 3 * ways.count(way => way is not none) }

spec fn is_bounded(ways: [Way?], frontier: [(Int, Spot)]) -> Bool {
  every known in ways {
    if known is some(way) { 0 <= way.water <= most_water(ways) }
  }
    and every entry in frontier {
      ways.get(entry.1) is some(some(way)) and way.water <= entry.0 <= most_water(ways)
    }
}

// A square that hasn't been reached counts as worse than any that has.
spec fn water_of(known: Way?) -> Int {
  if known is some(way) { way.water } else { 3 * grid.area + 1 }
}

spec fn room_to_improve(ways: [Way?]) -> Int { ways.sum(known => water_of(known)) }
