// Lays out the desert that a new game starts in.
import random { Rng }
import ./grid { Spot }
import ./lost_bundles { Cache }
import ./road
import ./sand { Sand }

const cache_count = 8
const cache_bundles = 3

// A crescent dune, which is highest at `crest`.
type Dune { crest: Spot, peak: Int }

// The horns reach further south than the crest, and the south face is the steep one.
fn Dune.depth_at(self, spot: Spot) -> Int {
  across = (grid.column(spot) - grid.column(@crest)).abs()
  south = grid.row(spot) - grid.row(@crest) - across * across / 8
  fall = if south > 0 { 2 * south } else { -south }
  @peak - across * across / 4 - fall
}

// Spreads `count` dunes across the map, with their crests between two rows.
fn dune_chain(edit rng: Rng, count: Int, first_row: Int, last_row: Int) -> List<Dune> {
  spacing = grid.width / count
  List.filled_by(count, index => Dune {
    crest: grid.at(index * spacing + rng.between(2, spacing - 3), rng.between(first_row, last_row)),
    peak: rng.between(5, 7),
  })
}

// The road starts out clear, with dunes on both sides of it.
pub fn first_sand(edit rng: Rng) -> Sand {
  dunes = dune_chain(edit rng, 4, 2, 3) + dune_chain(edit rng, 3, 15, 16)
  Sand.new(List.filled_by(grid.area, spot => {
    var depth = 0
    if grid.row(spot) != road.row {
      for dune in dunes { depth = max(depth, dune.depth_at(spot)) }
    }

    depth
  }))
}

// Earlier crews left straw behind, which now lies just under the dunes.
pub fn first_caches(sand: Sand, edit rng: Rng) -> List<Cache> {
  deep = List.filled_by(grid.area, spot => spot).filter(spot => sand.depth(spot) >= 3)
  rng.sample(deep, cache_count)
    .map(spot => Cache { spot, base: sand.depth(spot) - 2, bundles: cache_bundles })
}

test "every desert starts with a clear road, and dunes on both sides" (seed: u32) {
  var rng = random.new(seed)
  depths = first_sand(edit rng).depths
  expect depths[road.well..road.halt + 1].all(depth => depth == 0)
  expect depths[..road.well].has(5) and depths[road.halt..].has(5)
}
