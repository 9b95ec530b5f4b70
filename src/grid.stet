// The map's squares, and the ways from one to another.
import ./rulebook

pub const width = 40
pub const height = 18
pub const area = width * height

// A square of the map, counted along the rows from the north-west corner.
pub type Spot = Int where 0 <= it < area

pub fn column(spot: Spot) -> Int { spot % width }
pub fn row(spot: Spot) -> Int { spot / width }

pub fn at(x: Int, y: Int) -> Spot {
  require 0 <= x < width and 0 <= y < height
  claim column(result) == x and row(result) == y

  y * width + x
}

pub fn is_edge(spot: Spot) -> Bool {
  column(spot) == 0 or column(spot) == width - 1 or row(spot) == 0 or row(spot) == height - 1
}

pub table Direction | east_by: i8 | south_by: i8 | title: Str {
  north             | 0           | -1           | "north"
  north_east        | 1           | -1           | "north-east"
  east              | 1           | 0            | "east"
  south_east        | 1           | 1            | "south-east"
  south             | 0           | 1            | "south"
  south_west        | -1          | 1            | "south-west"
  west              | -1          | 0            | "west"
  north_west        | -1          | -1           | "north-west"
}

pub const straight_directions: [Direction; 4] = [:north, :east, :south, :west]

pub fn Direction.opposite(self) -> Direction { Direction.all[(Int(self) + 4) % 8] }

// Returns the next square in this direction, or none if that's off the map.
pub fn next(spot: Spot, direction: Direction) -> Spot? {
  claim result == rulebook.toward(spot, direction, 1)
  claim if result is none { is_edge(spot) }

  x = column(spot) + direction.east_by
  y = row(spot) + direction.south_by
  if 0 <= x < width and 0 <= y < height { at(x, y) } else { none }
}

// Returns the squares that are at most `reach` rows and columns from this one, itself included.
pub fn around(center: Spot, reach: u8) -> List<Spot> {
  claim every spot in 0..area { result.has(spot) == rulebook.is_within(spot, center, reach) }

  var spots = List<Spot>()
  for y in max(row(center) - reach, 0)..min(row(center) + reach + 1, height) {
    for x in max(column(center) - reach, 0)..min(column(center) + reach + 1, width) {
      invariant every spot in 0..area {
        spots.has(spot) == (rulebook.is_within(spot, center, reach) and spot < y * width + x)
      }

      spots.push(at(x, y))
    }
  }

  spots
}

test "a row doesn't wrap around to the next" {
  expect next(at(width - 1, 3), :east) is none and next(at(0, 3), :south_west) is none
  expect next(at(5, 3), :north_east) == at(6, 2)
}

test "a step back undoes a step" (spot: Spot, direction: Direction) {
  if next(spot, direction) is some(other) { expect next(other, direction.opposite()) == spot }
}

test "the edge is the map's outermost ring" {
  expect List.filled_by(area, spot => is_edge(spot)).count(is_outer => is_outer) == 112
  expect is_edge(at(7, 0)) and is_edge(at(39, 7)) and not is_edge(at(1, 1))
}
