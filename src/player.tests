// A simple player, for tests that need whole games. It holds the sand near the road with straw, and
// plants along both verges. It knows only what a person at the screen would.
import ./chart { Chart }
import ./game { Action, Game }
import ./grid { Spot }
import ./road
import ./route
import ./sand { Depths }
import ./worker { Worker }

// The player never gets the game itself, so squares that are out of sight are as she last saw them.
data Known { chart: Chart, worker: Worker, well_straw: Int, halt_straw: Int, halt_has_water: Bool }

fn Known.of(game: Game) -> Known {
  Known {
    chart: game.chart,
    worker: game.worker,
    well_straw: game.well_straw,
    halt_straw: game.halt_straw,
    halt_has_water: game.halt_has_water,
  }
}

// The shelter that a square seems to have.
fn Known.shelter(self, spot: Spot) -> Int {
  scene = @chart[spot]
  if scene.plant is some(:shrub(_)) { return 9 }
  from_straw = scene.straw.map(straw => straw.shelter(scene.depth)) else 0
  is_in_thicket = grid.Direction.all.any(
    way => grid.next(spot, way) is some(near)
      and @chart[near].plant is some(:shrub(shrub))
      and shrub.is_grown()
  )
  max(from_straw, if is_in_thicket { 4 } else { 0 })
}

data Job { spot: Spot, action: Action, worth: Int }

fn rows_from_road(spot: Spot) -> Int { (grid.row(spot) - road.row).abs() }

// The grids of each verge are centered on these squares, and each gets a seedling.
fn is_verge_center(spot: Spot) -> Bool {
  rows_from_road(spot) == 2 and grid.column(spot) % 3 == 2 and 5 <= grid.column(spot) <= 35
}

fn straw_worth(known: Known, center: Spot) -> Int {
  bare = grid.around(center, 1).filter(spot => not road.is_paved(spot) and known.shelter(spot) < 4)
  nearness = if grid.row(center) < road.row {
    12 - rows_from_road(center)
  } else {
    6 - rows_from_road(center)
  }

  verge = if is_verge_center(center) { 12 * bare.size } else { 0 }

  // A gap in the verge is worth a bundle, even if it's a single square.
  gap = if is_verge_center(center) and known.shelter(center) == 0 { 60 } else { 0 }
  verge + gap + nearness * bare.sum(spot => min(known.chart[spot].depth, 3))
}

fn jobs(known: Known) -> List<Job> {
  var found = List<Job>()
  for row in [2, 5, 8, 12, 15] {
    for column in 2..grid.width by 3 {
      spot = grid.at(column, row)
      worth = straw_worth(known, spot)
      if known.worker.bundles > 0 and worth >= 70 {
        found.push(Job { spot, action: :press, worth })
      }

      can_plant = known.chart[spot].plant is none and known.shelter(spot) > 0
      if known.worker.seedlings > 0 and can_plant and rows_from_road(spot) <= 5 {
        found.push(Job { spot, action: :plant, worth: if is_verge_center(spot) { 90 } else { 50 } })
      }
    }
  }

  if known.worker.bundles == 0 {
    if known.halt_straw > 0 {
      found.push(Job { spot: road.halt, action: :wait, worth: 200 })
    }

    if known.well_straw > 1 {
      found.push(Job { spot: road.well, action: :wait, worth: 200 })
    }
  }

  found
}

fn distance(a: Spot, b: Spot) -> Int {
  (grid.column(a) - grid.column(b)).abs() + (grid.row(a) - grid.row(b)).abs()
}

fn toward(depths: Depths, here: Spot, job: Job) -> Action? {
  way = try route.find(depths, here, job.spot)
  if way.steps.first() is some(step) { :walk(step) } else { job.action }
}

fn choose(known: Known) -> Action {
  go_home = Job { spot: road.well, action: :wait, worth: 0 }
  depths: Depths = known.chart.map(scene => scene.depth)
  here = known.worker.spot
  for job in jobs(known)
      .sorted_by(job => -1000 * job.worth / (distance(here, job.spot) + 4))
      .first_items(3) {
    out = route.find(depths, here, job.spot) else continue
    is_halt_nearer = known.halt_has_water and grid.column(job.spot) > grid.width / 2
    back =
      route.find(depths, job.spot, if is_halt_nearer { road.halt } else { road.well }) else continue
    if out.water + back.water + 5 > known.worker.water { continue }
    return toward(depths, here, job) else :wait
  }

  if known.halt_has_water and known.worker.water < 50 and grid.column(here) > grid.width / 2 {
    return toward(depths, here, Job { ..go_home, spot: road.halt }) else :wait
  }

  toward(depths, here, go_home) else :wait
}

pub fn play_season(edit game: Game) {
  if game.is_between_seasons { game.begin_season() }
  while not game.is_between_seasons { _ = game.act(choose(Known.of(game))) }
}
