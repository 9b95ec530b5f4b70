// The state of the interface, and what the player can do to it.
import ./cursor { Cursor }
import ./game { Action, Game, News }
import ./grid { Spot }
import ./news { is_urgent, report }
import ./route { Route }
import ./trip
import ./weather { season_turns, spell_turns, turn_in_season }

// She's warned when she has no more than this to spare on the way home.
const water_margin = 12

pub type HelpPage = basics | trips

pub data App {
  game: Game,
  // The turn that quitting would take this game back to.
  saved_turn: Size = 0,
  // What the last key led to, a row at a time.
  message: List<Text> = [],
  // This is there while she's looking over the map.
  cursor: Cursor? = none,
  is_heading_home: Bool = false,
  help_page: HelpPage? = none,
  is_confirming_quit: Bool = false,
}

// A new game opens with the help page.
pub fn App.new(take game: Game) -> App {
  App { game, saved_turn: game.turn, help_page: if game.turn == 0 { :basics } else { none } }
}

pub fn App.act(edit self, action: Action) {
  // A key is one action, and one that's refused costs nothing.
  claim Game.act.calls.size == 1 and Game.act(action: action) called
  claim if Game.act failed _ { identical(@game, old @game) }
  claim every Game.act(_, _) failed refusal { @message == [refusal.message] }

  news = @game.act(action) catch refusal {
    @message = [refusal.message]
    return
  }

  @is_heading_home = action is :head_home
  @message = report(news, none, @game.is_between_seasons)
}

// Waits until the wind changes. It stops early for urgent news, or if she'd be short of water.
pub fn App.rest(edit self) {
  require not @game.is_between_seasons
  claim terminates
  claim @game.turn > old @game.turn

  var news = List<News>()
  loop {
    // The wind changes as a season ends, so a rest never waits past that.
    invariant not @game.is_between_seasons
    decreases season_turns - turn_in_season(@game.turn)

    latest = @game.act(:wait) catch _ { panic("she can always wait during a season") }
    news.extend(latest)
    has_wind_changed = @game.turn % spell_turns == 0
    if has_wind_changed or is_urgent(latest) or @is_short_of_water(@game.way_home()) { break }
  }

  @is_heading_home = false
  @message = report(news, none, @game.is_between_seasons)
}

pub fn App.is_short_of_water(self, way_home: Route?) -> Bool {
  way = way_home else return true
  @game.worker.water <= way.water + water_margin
}

pub fn App.open_cursor(edit self) { @cursor = Cursor.new(@game.worker.spot) }

// Closes the cursor, and sets off.
pub fn App.walk_to(edit self, goal: Spot) {
  claim if (old @game).knows_her_ground() { Game.rescue never called }

  @cursor = none
  if goal == @game.worker.spot { return }
  start = @game.turn
  var news = List<News>()
  stop = trip.walk(edit @game, goal, edit news) catch refusal {
    @message = [refusal.message]
    return
  }

  if @game.turn > start { @is_heading_home = false }
  @message = report(news, stop, @game.is_between_seasons)
}

// `store` returns why it couldn't save the game, or none if it did.
pub fn App.save(edit self, store: fn(Game) -> Text?) -> Bool {
  if store(@game) is some(problem) {
    @message = ["Not saved: {problem}"]
    return false
  }

  @saved_turn = @game.turn
  true
}

// The seasons that have ended since the last save.
pub fn App.unsaved_seasons(self) -> Int { (@game.turn - @saved_turn) / season_turns }

pub fn App.begin_season(edit self) {
  @game.begin_season()
  @is_heading_home = false
  @message = ["The train has left {game.train_bundles} bundles of straw at the halt."]
}

// Starts again in the next desert.
pub fn App.start_over(edit self) { self = App { game: Game.new(@game.seed +% 1) } }
