// The ways across the dunes, and home to water, as far as she knows them.
part of game

// The cheapest way by her chart. The dunes may have changed since she saw them.
pub fn Game.way(self, from: Spot, to: Spot) -> Route? {
  route.find(@chart.map(scene => scene.depth), from, to)
}

// The way to the well, or to the halt if that has water and takes less to reach.
pub fn Game.way_to_water(self, from: Spot) -> Route? {
  to_well = @way(from, road.well)
  if not @halt_has_water { return to_well }
  to_halt = @way(from, road.halt) else return to_well
  if to_well is some(way) and way.water <= to_halt.water { way } else { to_halt }
}

// Home is wherever the nearest water is.
pub fn Game.way_home(self) -> Route? { @way_to_water(@worker.spot) }
