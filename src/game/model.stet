// The terms that the game's claims are stated in. model.tests has the slow models that its tests
// go by. Both only look like copies of the code. If they were merged with it, a slip would change
// the code and its check alike.
part of game

// --- Her chart and her actions ---

// Her chart has the true depth of every square that her next step could start or end on.
pub spec fn Game.knows_her_ground(self) -> Bool {
  every spot in 0..grid.area {
    if @is_between_seasons or rulebook.is_within(spot, @worker.spot, 1) {
      @chart[spot].depth == @land.sand.depths[spot]
    }
  }
}

// Whether this is the true reason to refuse any action but heading home. Having no straw, seedlings
// or flags is told first.
spec fn Game.is_true_reason(self, action: Action, refusal: Refusal) -> Bool {
  if @is_between_seasons { return refusal is :season_over }
  spot = @worker.spot
  presses = action is :press and @worker.bundles > 0
  plants = action is :plant and @worker.seedlings > 0 and not rulebook.is_road(spot)
  digs = action is :dig and @land.sand.depths[spot] > 0
  match refusal {
    :off_map => action is :walk(way) and rulebook.toward(spot, way, 1) is none
    :too_steep => action is :walk(way)
      and rulebook.toward(spot, way, 1) is some(to)
      and @land.sand.depths[to] - @land.sand.depths[spot] > 2
    :no_straw => action is :press and @worker.bundles == 0
    :already_rooted => presses and rulebook.is_grid_rooted(@land, spot)
    :already_gridded =>
      presses and rulebook.is_grid_covered(@land, spot) and not rulebook.is_grid_rooted(@land, spot)
    :no_seedlings => action is :plant and @worker.seedlings == 0
    :on_road => action is :plant and @worker.seedlings > 0 and rulebook.is_road(spot)
    :unsheltered => plants and @land.plants[spot] is none and rulebook.shelter(@land, spot) == 0
    :already_planted => plants and @land.plants[spot] is not none
    :no_sand => action is :dig and @land.sand.depths[spot] == 0
    :piled_too_high => digs and rulebook.is_full_downwind(@land.sand, @weather(), spot)
    :too_sheltered => digs
      and not rulebook.is_full_downwind(@land.sand, @weather(), spot)
      and rulebook.wind(@land.sand, @weather(), spot) <= rulebook.shelter(@land, spot)
    :no_flags => action is :set_flag and @worker.flags == 0
    :already_flagged =>
      action is :set_flag and @worker.flags > 0 and @marks.has_flag(@land.sand, spot)
    :season_over | :already_at_well | :already_at_halt | :no_way_home => false
  }
}

spec fn Game.allows(self, action: Action) -> Bool {
  every refusal: Refusal { not @is_true_reason(action, refusal) }
}

// A step that she can take, with water to spare.
spec fn Game.is_safe_step(self, action: Action) -> Bool {
  action is :walk(way)
    and not @is_between_seasons
    and rulebook.can_step(@land.sand.depths, @worker.spot, way, @worker.water - 1)
}

// --- Turns ---

spec fn season_end(turn: Int) -> Int { turn - turn % season_turns + season_turns }

// An action takes time, and never runs past the season's end, so every season gets there.
spec fn keeps_time(before: Game, after: Game) -> Bool {
  before.turn < after.turn <= season_end(before.turn)
    and after.is_between_seasons == (after.turn == season_end(before.turn))
}

// Whether a turn that finds the game like this is the next one of an action that began at `start`.
// A thrown grain counts against the stability of the first turn, and of no other.
spec fn is_next_turn(start: Game, action: Action, found: Game, thrown: Move?) -> Bool {
  found.seed == start.seed
    and found.turn == start.turn + Game.pass_turn.calls.size
    and if Game.pass_turn.calls.size == 0 {
      is_her_work(start, action, found.land, thrown)
    } else {
      is_as_the_last_turn_left_it(found.land) and thrown is none
    }
}

// A dig throws exactly one grain. Only pressing and planting change the land in any other way.
spec fn is_her_work(start: Game, action: Action, land: Land, thrown: Move?) -> Bool {
  if action is :dig {
    thrown is some(grain)
      and rulebook.is_fair_throw(
        start.land,
        weather.at(start.seed, start.turn),
        start.worker.spot,
        grain,
      )
      and rulebook.moves_one_grain(start.land, land, grain)
  } else {
    rulebook.is_handiwork(start.land, land)
      and (action is :press | :plant or land == start.land)
      and thrown is none
  }
}

spec fn is_as_the_last_turn_left_it(land: Land) -> Bool {
  last Game.pass_turn(left, _, _) returned _ and left.land == land
}

// The land is as the wind has just left it, and the moves are any thrown grain and then the wind's.
spec fn follows_the_wind(land: Land, moves: [Move], thrown: Move?) -> Bool {
  last Land.blow(left, _, _, _) returned blown
    and left == land
    and if thrown is some(grain) { moves == [grain] + blown } else { moves == blown }
}

// --- Winning and losing ---

// She wins just when a season ends with the road open and lined, and a win stands.
spec fn wins_fairly(before: Game, after: Game) -> Bool {
  is_finished = rulebook.is_road_open(after.land) and rulebook.is_road_lined(after.land)
  (after.logbook.won_after is not none)
    == (before.logbook.won_after is not none or (after.is_between_seasons and is_finished))
}

// She loses just when a fourth season in a row ends without a cart, unless she has won. Whatever
// came before, she never loses with the road open.
spec fn loses_fairly(before: Game, after: Game) -> Bool {
  is_fourth =
    after.is_between_seasons and before.logbook.shut_seasons == 3 and after.logbook.carts == 0
  has_won = after.logbook.won_after is not none
  after.logbook.is_lost() == (is_fourth and not has_won)
    and (has_won or after.logbook.shut_seasons == shut_seasons_after(before, after))
    and not (after.logbook.is_lost() and rulebook.is_road_open(after.land))
}

// The seasons without a cart are counted as each one ends, and one cart starts the count again.
spec fn shut_seasons_after(before: Game, after: Game) -> Int {
  if not after.is_between_seasons { return before.logbook.shut_seasons }
  if after.logbook.carts == 0 { before.logbook.shut_seasons + 1 } else { 0 }
}

// If a cart was due in the last turn and the road was open, it's in the logbook.
spec fn Game.has_counted_cart(self) -> Bool {
  @turn % cart_turns != 0 or not rulebook.is_road_open(@land) or @logbook.carts > 0
}
