// Finds the way across the dunes that takes the least water.
import ./grid { Direction, Spot }
import ./sand { Depths }
import ./worker

// `spots` are the squares that the steps lead to, in order.
pub data Route { steps: List<Direction> = [], spots: List<Spot> = [], water: Int = 0 }

// The best way that's known from one square to the goal.
type Way { water: Int, first_step: Direction? }

fn is_cheaper(a: (Int, Spot), b: (Int, Spot)) -> Bool { a < b }

// Returns none if steep faces cut off every way. This is Dijkstra's search, from the goal backward.
pub fn find(depths: Depths, start: Spot, goal: Spot) -> Route? {
  var ways: List<Way?> = List.filled(grid.area, none), frontier = Heap<(Int, Spot)>()
  ways[goal] = Way { water: 0, first_step: none }
  frontier.push((0, goal), is_cheaper)
  while frontier.pop(is_cheaper) is some((water, spot)) {
    if spot == start { return follow(ways, start, water) }
    for direction in grid.straight_directions {
      from = grid.next(spot, direction) else continue
      total = water + (worker.step_cost(depths[from], depths[spot]) else continue)
      if ways[from] is some(known) and known.water <= total { continue }
      ways[from] = Way { water: total, first_step: direction.opposite() }
      frontier.push((total, from), is_cheaper)
    }
  }

  none
}

fn follow(ways: [Way?], start: Spot, water: Int) -> Route {
  var route = Route { water }, spot = start
  while ways[spot] is some(way) and way.first_step is some(step) {
    spot = grid.next(spot, step) else panic("a way leads off the map")
    route.steps.push(step)
    route.spots.push(spot)
  }

  route
}
