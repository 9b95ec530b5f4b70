// A game's state and rules. This module knows nothing about the screen or about files.
part game/actions, game/cart, game/model, game/rescue, game/routes, game/sight, game/turn

import bytes { Bytes }
import random
import ./chart { Chart, Scene }
import ./corridor
import ./grid { Direction, Spot }
import ./land { Land }
import ./logbook { Logbook }
import ./marks { Marks }
import ./road
import ./route { Route }
import ./rulebook
import ./sand { Move }
import ./supplies { Cache }
import ./survey
import ./weather { Weather, season_turns }
import ./wind
import ./worker { Worker }

// The bundles that the train leaves at the halt before each new season.
pub const train_bundles = 4

// Something that the player should hear about.
pub type News =
  | rescued
  | took_root
  | found_straw(Int)
  | dropped_straw(Int, Spot)
  | cart_passed
  | cart_stopped(Spot)

pub type Game {
  pub readonly seed: u32,
  pub readonly turn: Size = 0,
  pub readonly land: Land,
  pub readonly caches: List<Cache>,
  pub readonly marks: Marks = Marks.new(),
  // Where grains came down in the last turn.
  pub readonly landings: List<Spot> = [],
  pub readonly chart: Chart = chart.blank(),
  pub readonly worker: Worker = Worker { bundles: worker.max_bundles },
  pub readonly well_straw: Size = 6,
  pub readonly halt_straw: Size = 4,
  pub readonly halt_has_water: Bool = true,
  pub readonly logbook: Logbook = Logbook.new(),
  pub readonly is_between_seasons: Bool = false,
}
  // A game can only be lost as a season ends, and then it doesn't go on.
  claim if @logbook.is_lost() { @is_between_seasons }
  claim if @is_between_seasons { @turn % season_turns == 0 }

  // Only an action changes the land or passes a turn, and nothing changes the weather that's due.
  claim every pub method except [act] { @land == old @land and @turn == old @turn }
  claim every pub method { @seed == old @seed }

  // She never loses track of the ground around her.
  claim every pub method {
    if (old self).knows_her_ground() { @knows_her_ground() }
  }

pub Game is Bytes { is_saved = true }

pub fn Game.new(seed: u32) -> Game {
  // Every shrub has to start as a seedling.
  claim every living in result.land.plants { living is none }
  claim result.knows_her_ground()

  var rng = random.new(seed)
  sand = survey.first_sand(edit rng)
  var game = Game { seed, land: Land.new(sand), caches: survey.first_caches(sand, edit rng) }
  game.chart = List.filled_by(grid.area, spot => game.scene(spot))
  game
}

pub fn Game.weather(self) -> Weather { weather.at(@seed, @turn) }

// Does what the player asked, and then lets the wind have its turn.
pub fn Game.act(edit self, action: Action) -> List<News> fails Refusal {
  // An action that's refused costs nothing, and any other takes time.
  claim if fails { identical(self, old self) }
  claim if succeeds { @turn > old @turn }

  // It's refused just when there's a true reason, and she's given that one.
  claim if action is not :head_home {
    if fails refusal {
      (old self).is_true_reason(action, refusal)
    } else {
      every refusal: Refusal { not (old self).is_true_reason(action, refusal) }
    }
  }

  // She can always wait, and no action runs past the season's end, so every season gets there.
  claim terminates
  claim never panics except [count_up, Logbook.note_cart]
  claim if action is :wait and not old @is_between_seasons { succeeds }
  claim if succeeds {
    @turn <= season_end(old @turn) and @is_between_seasons == (@turn == season_end(old @turn))
  }

  // A step that she has water to spare for never ends in a rescue.
  claim if action is :walk(way)
      and not old @is_between_seasons
      and rulebook.can_step(old @land.sand.depths, old @worker.spot, way, old @worker.water - 1) {
    succeeds and @worker.water > 0 and Game.rescue never called
  }

  // Each turn passes once and in order, even while she's being rescued.
  claim if succeeds { Game.pass_turn.calls.size == @turn - old @turn }
  claim before Game.pass_turn(found, _, _) {
    found.seed == old @seed and found.turn == old @turn + Game.pass_turn.calls.size
  }

  // Apart from her own work before the first of those, the land changes in no other way.
  // A dig throws exactly one grain, which counts against the stability of that turn and no other.
  claim before Game.pass_turn(found, _, thrown) {
    if Game.pass_turn.calls.size > 0 {
      is_as_the_last_turn_left_it(found.land) and thrown is none
    } else if action is :dig {
      thrown is some(grain)
        and rulebook.is_fair_throw(
          old @land,
          weather.at(old @seed, old @turn),
          old @worker.spot,
          grain,
        )
        and rulebook.moves_one_grain(old @land, found.land, grain)
    } else {
      rulebook.is_handiwork(old @land, found.land)
        and (action is :press | :plant or found.land == old @land)
        and thrown is none
    }
  }

  claim if succeeds { is_as_the_last_turn_left_it(@land) }

  // She wins just when a season ends with the road open and lined, and a win stands.
  claim if succeeds {
    (@logbook.won_after is not none)
      == (old @logbook.won_after is not none
        or (@is_between_seasons and rulebook.is_road_open(@land) and rulebook.is_road_lined(@land)))
  }

  // She loses just when a fourth season in a row ends without a cart, unless she has won.
  claim if succeeds {
    @logbook.is_lost()
      == (@is_between_seasons
        and old @logbook.shut_seasons == 3
        and @logbook.carts == 0
        and @logbook.won_after is none)
  }

  // The seasons without a cart are counted as each one ends, and one cart starts the count again.
  claim if succeeds and @logbook.won_after is none {
    @logbook.shut_seasons
      == if not @is_between_seasons {
        old @logbook.shut_seasons
      } else if @logbook.carts == 0 {
        old @logbook.shut_seasons + 1
      } else {
        0
      }
  }

  // A cart that's in the logbook stays there for the season.
  claim @logbook.carts >= old @logbook.carts

  // Whatever came before, she never loses with the road open.
  claim if succeeds and rulebook.is_road_open(@land) { not @logbook.is_lost() }

  if @is_between_seasons { fail Refusal.season_over }
  thrown = @carry_out(action)
  var news = List<News>()
  @pass_turn(edit news, thrown)
  found = supplies.gather(edit @caches, @land.sand, edit @worker)
  if found > 0 { news.push(:found_straw(found)) }
  @restock()

  // These two steps spare the prover a long search.
  prove is_as_the_last_turn_left_it(@land)
  if @worker.water == 0 { @rescue(edit news) }
  prove is_as_the_last_turn_left_it(@land)  // A rescue keeps it so.
  if @turn % season_turns == 0 { @end_season() }
  @look_around()
  news
}

fn Game.end_season(edit self) {
  proved require @turn % season_turns == 0

  @is_between_seasons = true
  is_open = corridor.first_drift(@land) is none
  @logbook.end_season(@turn / season_turns, is_open, corridor.green_percent(@land) == 100)
}

// Whether a new season can begin, which is also when the game can be saved.
pub fn Game.can_go_on(self) -> Bool { @is_between_seasons and not @logbook.is_lost() }

// She starts each season at the well.
pub fn Game.begin_season(edit self) {
  require @can_go_on()
  claim not @is_between_seasons and @worker.spot == road.well and @worker.water == 100

  // A new season forgets the last one's carts, but not a win or the seasons without any.
  claim @logbook.carts == 0
  claim @logbook.won_after == old @logbook.won_after
  claim @logbook.shut_seasons == old @logbook.shut_seasons

  @is_between_seasons = false
  @logbook.begin_season()
  @halt_straw += train_bundles
  @worker.spot = road.well
  @restock()
}
