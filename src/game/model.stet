// The terms that the game's claims are stated in. model.tests has the slow models that its tests
// go by. Both only look like copies of the code. If they were merged with it, a slip would change
// the code and its check alike.
part of game

// Her chart has the true depth of every square that her next step could start or end on.
pub spec fn Game.knows_her_ground(self) -> Bool {
  every spot in 0..grid.area {
    if @is_between_seasons or rulebook.is_within(spot, @worker.spot, 1) {
      @chart[spot].depth == @land.sand.depths[spot]
    }
  }
}

spec fn season_end(turn: Int) -> Int { turn - turn % season_turns + season_turns }

spec fn is_as_the_last_turn_left_it(land: Land) -> Bool {
  last Game.pass_turn(left, _, _) returned _ and left.land == land
}

// The land is as the wind has just left it, and the moves are any thrown grain and then the wind's.
spec fn follows_the_wind(land: Land, moves: [Move], thrown: Move?) -> Bool {
  last Land.blow(left, _, _, _) returned blown
    and left == land
    and if thrown is some(grain) { moves == [grain] + blown } else { moves == blown }
}

// Whether this is the true reason to refuse any action but heading home. No supplies is told first.
spec fn Game.is_true_reason(self, action: Action, refusal: Refusal) -> Bool {
  if @is_between_seasons { return refusal is :season_over }
  spot = @worker.spot
  presses = action is :press and @worker.bundles > 0
  plants = action is :plant and @worker.seedlings > 0 and not rulebook.is_road(spot)
  digs = action is :dig and @land.sand.depths[spot] > 0
  match refusal {
    :off_map => action is :walk(way) and rulebook.toward(spot, way, 1) is none
    :too_steep => action is :walk(way)
      and rulebook.toward(spot, way, 1) is some(to)
      and @land.sand.depths[to] - @land.sand.depths[spot] > 2
    :no_straw => action is :press and @worker.bundles == 0
    :already_rooted => presses and rulebook.is_grid_rooted(@land, spot)
    :already_gridded =>
      presses and rulebook.is_grid_covered(@land, spot) and not rulebook.is_grid_rooted(@land, spot)
    :no_seedlings => action is :plant and @worker.seedlings == 0
    :on_road => action is :plant and @worker.seedlings > 0 and rulebook.is_road(spot)
    :unsheltered => plants and @land.plants[spot] is none and rulebook.shelter(@land, spot) == 0
    :already_planted => plants and @land.plants[spot] is not none
    :no_sand => action is :dig and @land.sand.depths[spot] == 0
    :piled_too_high => digs and rulebook.is_full_downwind(@land.sand, @weather(), spot)
    :too_sheltered => digs
      and not rulebook.is_full_downwind(@land.sand, @weather(), spot)
      and rulebook.wind(@land.sand, @weather(), spot) <= rulebook.shelter(@land, spot)
    :no_flags => action is :set_flag and @worker.flags == 0
    :already_flagged =>
      action is :set_flag and @worker.flags > 0 and @marks.has_flag(@land.sand, spot)
    :season_over | :already_home | :already_at_halt | :no_way_home => false
  }
}

// If a cart was due in the last turn and the road was open, it's in the logbook.
spec fn Game.has_counted_cart(self) -> Bool {
  @turn % cart_turns != 0 or not rulebook.is_road_open(@land) or @logbook.carts > 0
}
