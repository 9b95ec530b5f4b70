// A game's state and rules. This module knows nothing about the screen or about files.
part game/actions, game/cart, game/model, game/rescue, game/routes, game/sight, game/turn

import bytes { Bytes }
import random
import ./chart { Chart, Scene }
import ./corridor
import ./grid { Direction, Spot }
import ./land { Land }
import ./logbook { Logbook }
import ./lost_bundles { Cache }
import ./marks { Marks }
import ./road
import ./route { Route }
import ./rulebook
import ./sand { Move }
import ./survey
import ./weather { Weather, season_turns, turn_in_season }
import ./wind
import ./worker { Worker }

// The bundles that the train leaves at the halt before each new season.
pub const train_bundles = 4

// Something that the player should hear about.
pub type News =
  | rescued
  | took_root
  | found_straw(Int)
  | dropped_straw(Int, Spot)
  | cart_passed
  | cart_stopped(Spot)

pub type Game {
  pub readonly seed: u32,
  pub readonly turn: Size = 0,
  pub readonly land: Land,
  pub readonly caches: List<Cache>,
  pub readonly marks: Marks = Marks.new(),
  // Where grains came down in the last turn.
  pub readonly landings: List<Spot> = [],
  pub readonly chart: Chart = chart.blank(),
  pub readonly worker: Worker = Worker { bundles: worker.max_bundles },
  pub readonly well_straw: Size = 6,
  pub readonly halt_straw: Size = 4,
  pub readonly halt_has_water: Bool = true,
  pub readonly logbook: Logbook = Logbook.new(),
  pub readonly is_between_seasons: Bool = false,
}
  // A game can only be lost as a season ends, and then it doesn't go on.
  claim if @logbook.is_lost() { @is_between_seasons }
  claim if @is_between_seasons { @turn % season_turns == 0 }

  // Only an action changes the land or passes a turn, and nothing changes the weather that's due.
  claim every pub method except [act] { @land == old @land and @turn == old @turn }
  claim every pub method { @seed == old @seed }

  // She never loses track of the ground around her.
  claim every pub method {
    if (old self).knows_her_ground() { @knows_her_ground() }
  }

pub Game is Bytes { is_saved = true }

pub fn Game.new(seed: u32) -> Game {
  // Every shrub has to start as a seedling.
  claim every living in result.land.plants { living is none }
  claim result.knows_her_ground()

  var rng = random.new(seed)
  sand = survey.first_sand(edit rng)
  var game = Game { seed, land: Land.new(sand), caches: survey.first_caches(sand, edit rng) }
  game.chart = List.filled_by(grid.area, spot => game.scene(spot))
  game
}

pub fn Game.weather(self) -> Weather { weather.at(@seed, @turn) }

// Does what the player asked, and then passes the turn. game/model.stet has the claims' terms.
pub fn Game.act(edit self, action: Action) -> List<News> fails Refusal {
  // It's refused just when there's a true reason. She's given that one, and it costs nothing.
  claim if fails { identical(self, old self) }
  claim if action is not :head_home {
    if fails refusal {
      (old self).is_true_reason(action, refusal)
    } else {
      (old self).allows(action)
    }
  }

  // She's never stuck, and a step that she has water to spare for never ends in a rescue.
  claim terminates
  claim never panics except [count_up, Logbook.note_cart]
  claim if action is :wait and not old @is_between_seasons { succeeds }
  claim if succeeds { keeps_time(old self, self) }
  claim if (old self).is_safe_step(action) {
    succeeds and @worker.water > 0 and Game.rescue never called
  }

  // Only her work and then each turn change the land, even while she's being rescued.
  claim before Game.pass_turn(found, _, thrown) { is_next_turn(old self, action, found, thrown) }
  claim if succeeds { Game.pass_turn.calls.size == @turn - old @turn }
  claim if succeeds { is_as_the_last_turn_left_it(@land) }

  // She wins and loses by the rules, and a cart that's in the logbook stays there for the season.
  claim if succeeds { wins_fairly(old self, self) and loses_fairly(old self, self) }
  claim @logbook.carts >= old @logbook.carts

  if @is_between_seasons { fail Refusal.season_over }
  thrown = @carry_out(action)
  var news = List<News>()
  @pass_turn(edit news, thrown)
  found = lost_bundles.gather(edit @caches, @land.sand, edit @worker)
  if found > 0 { news.push(:found_straw(found)) }
  @restock()

  // These steps spare the prover a long search.
  prove is_as_the_last_turn_left_it(@land)
  if @worker.water == 0 { @rescue(edit news) }
  prove is_as_the_last_turn_left_it(@land)              // A rescue keeps it so.
  prove Game.pass_turn.calls.size == @turn - old @turn  // It counts its turns too.
  if turn_in_season(@turn) == 0 { @end_season() }
  @look_around()
  news
}

fn Game.end_season(edit self) {
  proved require turn_in_season(@turn) == 0

  @is_between_seasons = true
  is_open = corridor.first_drift(@land) is none
  @logbook.end_season(@turn / season_turns, is_open, corridor.green_percent(@land) == 100)
}

// Whether a new season can begin, which is also when the game can be saved.
pub fn Game.can_go_on(self) -> Bool { @is_between_seasons and not @logbook.is_lost() }

// She starts each season at the well.
pub fn Game.begin_season(edit self) {
  require @can_go_on()
  claim not @is_between_seasons and @worker.spot == road.well and @worker.water == 100

  // A new season forgets the last one's carts, but not a win or the seasons without any.
  claim @logbook.carts == 0
  claim @logbook.won_after == old @logbook.won_after
  claim @logbook.shut_seasons == old @logbook.shut_seasons

  @is_between_seasons = false
  @logbook.begin_season()
  @halt_straw += train_bundles
  @worker.spot = road.well
  @restock()
}
