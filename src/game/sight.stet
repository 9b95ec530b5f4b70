// What she can see, and how that gets onto her chart.
part of game

// Says of each square whether she can see it now. Between seasons she walks the whole map.
pub fn Game.in_view(self) -> List<Bool> {
  claim result.size == grid.area and every spot in 0..grid.area {
    if @is_between_seasons or rulebook.is_within(spot, @worker.spot, 1) { result[spot] }
  }

  var in_view = List.filled(grid.area, @is_between_seasons)
  chart.light(edit in_view, @worker.spot, chart.sight(@weather().strength))
  for spot in 0..grid.area {
    if @marks.has_flag(@land.sand, spot) { chart.light(edit in_view, spot, chart.flag_sight) }
  }

  in_view
}

fn Game.scene(self, spot: Spot) -> Scene {
  depth = @land.depth(spot)
  Scene {
    depth,
    straw: if @land.straws[spot] is some(straw) and straw.height(depth) > 0 { straw } else { none },
    plant: @land.plants[spot],
    mark: @marks.showing(@land.sand, spot),
    has_cache: @caches.any(cache => cache.spot == spot and cache.is_uncovered(@land.sand)),
    seen_at: turn_in_season(@turn),
  }
}

fn Game.look_around(edit self) {
  claim @knows_her_ground()

  for spot, is_in_view in @in_view() {
    if is_in_view { @chart[spot] = @scene(spot) }
  }
}
