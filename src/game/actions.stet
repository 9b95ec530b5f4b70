// What she can do with a turn, and why it may be refused.
part of game

// The water that a turn of work takes.
const work_cost = 2

pub type Action = walk(Direction) | wait | press | plant | dig | set_flag | head_home

pub table Refusal | message: Str {
  season_over     | "The season is over."
  off_map         | "There's only more desert that way."
  too_steep       | "That face is too steep to climb. Find a way around."
  no_straw        | "You have no straw. It's kept at the well and at the halt."
  already_rooted  | "Shrubs already hold this ground."
  already_gridded | "The straw here is still good."
  no_seedlings    | "You have no seedlings. They're raised at the well."
  on_road         | "Nothing can be planted on the road."
  unsheltered     | "A seedling needs shelter, from straw or a grown shrub."
  already_planted | "Something is already growing here."
  no_sand         | "There's no sand here to dig."
  piled_too_high  | "The sand downwind is piled too high."
  too_sheltered   | "The sand here is too sheltered to dig."
  no_flags        | "You have no flags. There are more at the well."
  already_flagged | "A flag already stands here."
  already_at_well | "You're at the well."
  already_at_halt | "You're at the halt."
  no_way_home     | "You know of no way home from here. The sand may open one."
}

// Does her part of a turn. Returns the grain that she threw, if she dug.
fn Game.carry_out(edit self, action: Action) -> Move? {
  match action {
    :walk(direction) => @walk(direction)
    :wait => @worker.drink(1)
    :press => @press()
    :plant => @plant()
    :dig => return @dig()
    :set_flag => @set_flag()
    :head_home => @head_home()
  }

  none
}

fn Game.walk(edit self, direction: Direction) {
  to = grid.next(@worker.spot, direction) else fail Refusal.off_map
  cost = worker.step_cost(@land.depth(@worker.spot), @land.depth(to)) else fail Refusal.too_steep
  @marks.tread(@land.sand, @worker.spot)
  @worker.spot = to
  @worker.drink(cost)
}

fn Game.head_home(edit self) {
  way = @way_home() else fail Refusal.no_way_home
  if way.steps.first() is some(step) { return @walk(step) }
  fail if way.goal == road.halt { Refusal.already_at_halt } else { Refusal.already_at_well }
}

fn Game.press(edit self) {
  if @worker.bundles == 0 { fail Refusal.no_straw }
  if @land.is_grid_rooted(@worker.spot) { fail Refusal.already_rooted }
  if @land.is_grid_covered(@worker.spot) { fail Refusal.already_gridded }
  @land.press_grid(@worker.spot)
  @worker.bundles -= 1
  @worker.drink(work_cost)
}

fn Game.plant(edit self) {
  spot = @worker.spot
  if @worker.seedlings == 0 { fail Refusal.no_seedlings }
  if road.is_paved(spot) { fail Refusal.on_road }
  if @land.plants[spot] is not none { fail Refusal.already_planted }
  if @land.shelter(spot) == 0 { fail Refusal.unsheltered }
  @land.plant(spot)
  @worker.seedlings -= 1
  @worker.drink(work_cost)
}

// Returns the grain that she threw.
fn Game.dig(edit self) -> Move {
  spot = @worker.spot
  grain = wind.short_hop(@weather(), spot)
  if @land.depth(spot) == 0 { fail Refusal.no_sand }
  if grain.to is some(to) and @land.depth(to) == sand.max_depth { fail Refusal.piled_too_high }
  if not @land.is_exposed(@weather(), spot) { fail Refusal.too_sheltered }
  @land.throw(grain)
  @worker.drink(work_cost)
  grain
}

fn Game.set_flag(edit self) {
  if @worker.flags == 0 { fail Refusal.no_flags }
  if @marks.has_flag(@land.sand, @worker.spot) { fail Refusal.already_flagged }
  @marks.set_flag(@land.sand, @worker.spot)
  @worker.flags -= 1
  @worker.drink(1)
}

fn Game.restock(edit self) {
  if @worker.spot == road.halt {
    if @halt_has_water { @worker.water = worker.canteen_size }
    @worker.load_straw(edit @halt_straw)
  }

  if @worker.spot == road.well {
    @worker.water = worker.canteen_size
    @worker.seedlings = worker.max_seedlings
    @worker.flags = worker.max_flags
    @worker.load_straw(edit @well_straw)
  }
}
