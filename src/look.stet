// Puts a square into words, along with what it takes to get there.
import ./chart { Scene }
import ./game { Game }
import ./grid { Spot }
import ./land { Land }
import ./plant
import ./road
import ./route { Route }
import ./trip
import ./weather { Weather }
import ./wind

// Describes the square that she's standing on.
pub fn here(game: Game) -> Text { ground(game.land, game.weather(), game.worker.spot) }

// Describes any square, by what she knows of it.
pub fn at(game: Game, spot: Spot) -> Text {
  if spot == game.worker.spot { return here(game) }
  if not game.in_view()[spot] { return remembered(game.chart[spot], game.turn) }

  // Wind and shelter depend on the squares nearby, which may be out of her sight.
  ground(Land.as_charted(game.chart), game.weather(), spot)
}

// Squares are counted from the well, as in "3W 7S".
pub fn position(spot: Spot) -> Text {
  east = grid.column(spot) - grid.column(road.well)
  north = road.row - grid.row(spot)
  "{east.abs()}{if east < 0 { "W" } else { "E" }} {north.abs()}{if north < 0 { "S" } else { "N" }}"
}

pub fn price(game: Game, goal: Spot) -> Text {
  plan = trip.plan(game, goal) else return trip.Stop.no_way.message
  steps = plan.there.steps.size.with_noun("step", "steps")
  warning = if not plan.is_affordable(game.worker.water) {
    " Not enough water."
  } else if plan.risks_dry_halt(game) {
    " A stuck cart could dry the halt first."
  } else {
    ""
  }

  "{steps}, {plan.there.water} water, then {water_to(plan.back)}.{warning}"
}

// Two games that she knows alike read alike, however their land, flags and lost bundles differ.
pub proof fn reveals_nothing_hidden(one: Game, other: Game, spot: Spot) {
  require one.chart == other.chart and one.worker == other.worker
  require one.seed == other.seed and one.turn == other.turn
  require one.halt_has_water == other.halt_has_water
  claim price(one, spot) == price(other, spot)
  claim if spot != one.worker.spot and one.in_view()[spot] == other.in_view()[spot] {
    at(one, spot) == at(other, spot)
  }
}

pub fn water_to(way_home: Route) -> Text {
  "{way_home.water} to the {if way_home.goal == road.halt { "halt" } else { "well" }}"
}

fn ground(land: Land, weather: Weather, spot: Spot) -> Text {
  force = wind.at(land.sand, weather, spot)
  growing: Text = match land.plants[spot] {
    some(:seedling(seedling)) =>
      " Seedling: stable for {seedling.stable_turns} of {plant.rooting_turns} turns."
    some(:shrub(_)) => " A rooted shrub."
    none => ""
  }

  "sand {land.depth(spot)}, wind {force}, shelter {land.shelter(spot)}.{growing}"
}

fn remembered(scene: Scene, turn: Size) -> Text {
  growing = match scene.plant {
    some(:seedling(_)) => " A seedling."
    some(:shrub(_)) => " A rooted shrub."
    none => ""
  }

  "sand {scene.depth}, seen {scene.age(turn).with_noun("turn", "turns")} ago.{growing}"
}
