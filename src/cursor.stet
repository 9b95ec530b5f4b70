// The cursor that she looks over the map with.
import ./chart { Chart }
import ./grid { Direction, Spot }
import ./road

// Tab keeps its own place, so that it starts at the well even when the cursor does.
pub type Cursor { pub readonly spot: Spot, next_landmark: Size = 0 }

pub fn Cursor.new(spot: Spot) -> Cursor { Cursor { spot } }

// It stops at the map's edge.
pub fn Cursor.move(edit self, direction: Direction, squares: Int) {
  for _ in 0..squares { @spot = grid.next(@spot, direction) else return }
}

pub fn Cursor.jump_to_landmark(edit self, chart: Chart) {
  spots = landmarks(chart)
  @spot = spots[@next_landmark % spots.size]
  @next_landmark += 1
}

fn landmarks(chart: Chart) -> List<Spot> {
  var spots: List<Spot> = [road.well, road.halt]
  for spot, scene in chart {
    if scene.mark is some(:flag(_)) or scene.has_cache or scene.plant is some(:seedling(_)) {
      spots.push_unique(spot)
    }
  }

  spots
}
