// A trip to a square of the map, and on from there to water.
import ./game { Game }
import ./grid { Spot }
import ./route { Route }
import ./worker { Water }

pub data Trip { there: Route, back: Route }

// Returns none if her chart lacks either part.
pub fn plan(game: Game, goal: Spot) -> Trip? {
  Trip { there: try game.way(game.worker.spot, goal), back: try game.way_to_water(goal) }
}

pub fn Trip.is_affordable(self, water: Water) -> Bool { water > @there.water + @back.water }
