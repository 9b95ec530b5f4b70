// A simple player, for tests that need whole games. It holds the sand near the road with straw, and
// plants along both verges.
import ./game { Action, Game }
import ./grid { Spot }
import ./land { Land }
import ./road
import ./route

data Job { spot: Spot, action: Action, worth: Int }

fn rows_from_road(spot: Spot) -> Int { (grid.row(spot) - road.row).abs() }

// The grids of each verge are centered on these squares, and each gets a seedling.
fn is_verge_center(spot: Spot) -> Bool {
  rows_from_road(spot) == 2 and grid.column(spot) % 3 == 2 and 5 <= grid.column(spot) <= 35
}

fn straw_worth(land: Land, center: Spot) -> Int {
  bare = grid.around(center, 1).filter(spot => not road.is_paved(spot) and land.shelter(spot) < 4)
  nearness = if grid.row(center) < road.row {
    12 - rows_from_road(center)
  } else {
    6 - rows_from_road(center)
  }

  verge = if is_verge_center(center) { 12 * bare.size } else { 0 }
  gap = if is_verge_center(center) and land.shelter(center) == 0 { 40 } else { 0 }
  verge + gap + nearness * bare.sum(spot => min(land.depth(spot), 3))
}

fn jobs(game: Game) -> List<Job> {
  var found = List<Job>()
  for row in [2, 5, 8, 12, 15] {
    for column in 2..grid.width by 3 {
      spot = grid.at(column, row)
      worth = straw_worth(game.land, spot)
      if game.worker.bundles > 0 and worth >= 70 { found.push(Job { spot, action: :press, worth }) }
      can_plant = game.land.plants[spot] is none and game.land.shelter(spot) > 0
      if game.worker.seedlings > 0 and can_plant and rows_from_road(spot) <= 5 {
        found.push(Job { spot, action: :plant, worth: if is_verge_center(spot) { 90 } else { 50 } })
      }
    }
  }

  if game.worker.bundles == 0 {
    if game.halt_straw > 0 {
      found.push(Job { spot: road.halt, action: :wait, worth: 200 })
    }

    if game.well_straw > 1 {
      found.push(Job { spot: road.well, action: :wait, worth: 200 })
    }
  }

  found
}

fn distance(a: Spot, b: Spot) -> Int {
  (grid.column(a) - grid.column(b)).abs() + (grid.row(a) - grid.row(b)).abs()
}

fn toward(game: Game, job: Job) -> Action? {
  way = try route.find(game.land.sand.depths, game.worker.spot, job.spot)
  if way.steps.first() is some(step) { :walk(step) } else { job.action }
}

fn choose(game: Game) -> Action {
  go_home = Job { spot: road.well, action: :wait, worth: 0 }
  depths = game.land.sand.depths
  here = game.worker.spot
  for job in jobs(game)
      .sorted_by(job => -1000 * job.worth / (distance(here, job.spot) + 4))
      .first_items(3) {
    out = route.find(depths, here, job.spot) else continue
    is_halt_nearer = game.halt_has_water and grid.column(job.spot) > grid.width / 2
    back =
      route.find(depths, job.spot, if is_halt_nearer { road.halt } else { road.well }) else continue
    if out.water + back.water + 5 > game.worker.water { continue }
    return toward(game, job) else :wait
  }

  if game.halt_has_water and game.worker.water < 50 and grid.column(here) > grid.width / 2 {
    return toward(game, Job { ..go_home, spot: road.halt }) else :wait
  }

  toward(game, go_home) else :wait
}

pub fn play_season(edit game: Game) {
  if game.is_between_seasons { game.begin_season() }
  while not game.is_between_seasons { _ = game.act(choose(game)) }
}
