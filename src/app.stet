// The state of the interface, and what the player can do to it.
import ./cursor { Cursor }
import ./game { Action, Game, News }
import ./grid { Spot }
import ./look
import ./road
import ./route { Route }
import ./trip { Stop }
import ./weather { season_turns, spell_turns }

// She's warned when she has no more than this to spare on the way home.
const water_margin = 12

// The room for a message on one row of the smallest screen.
const row_size = 80

pub type HelpPage = basics | trips

// `news` and `message` are what the last key led to.
pub data App {
  game: Game,
  // The turn that quitting would take this game back to.
  saved_turn: Size = 0,
  news: List<News> = [],
  message: Text = "",
  // This is there while she's looking over the map.
  cursor: Cursor? = none,
  is_heading_home: Bool = false,
  help_page: HelpPage? = none,
  is_confirming_quit: Bool = false,
}

// A new game opens with the help page.
pub fn App.new(take game: Game) -> App {
  App { game, saved_turn: game.turn, help_page: if game.turn == 0 { :basics } else { none } }
}

pub fn App.act(edit self, action: Action) {
  // A key is one action, and one that's refused costs nothing.
  claim Game.act.calls.size == 1 and Game.act(action: action) called
  claim if Game.act failed _ { identical(@game, old @game) }
  claim every Game.act(_, _) failed refusal { @message == refusal.message }

  @news = @game.act(action) catch refusal {
    (@news, @message) = ([], refusal.message)
    return
  }

  @is_heading_home = action is :head_home
  @message = report(@news, none, @game.is_between_seasons)
}

// Shrubs root so often late in a game that they don't end a rest.
fn is_urgent(news: [News]) -> Bool { news.any(item => item is not :took_root) }

// Waits until the wind changes. It stops early for urgent news, or if she'd be short of water.
pub fn App.rest(edit self) {
  require not @game.is_between_seasons
  claim terminates
  claim @game.turn > old @game.turn

  var news = List<News>()
  loop {
    invariant not @game.is_between_seasons
    decreases season_turns - @game.turn % season_turns

    @act(:wait)
    news.extend(@news)
    has_wind_changed = @game.turn % spell_turns == 0
    if has_wind_changed or is_urgent(@news) or @is_short_of_water(@game.way_home()) { break }
  }

  @news = news
  @message = report(@news, none, @game.is_between_seasons)
}

pub fn App.is_short_of_water(self, way_home: Route?) -> Bool {
  way = way_home else return true
  @game.worker.water <= way.water + water_margin
}

pub fn App.open_cursor(edit self) { @cursor = Cursor.new(@game.worker.spot) }

// Closes the cursor, and sets off.
pub fn App.walk_to(edit self, goal: Spot) {
  claim if (old @game).knows_her_ground() { Game.rescue never called }

  @cursor = none
  if goal == @game.worker.spot { return }
  start = @game.turn
  @news = []
  stop = trip.walk(edit @game, goal, edit @news) catch refusal {
    @message = refusal.message
    return
  }

  if @game.turn > start { @is_heading_home = false }
  @message = report(@news, stop, @game.is_between_seasons)
}

// `store` returns why it couldn't save the game, or none if it did.
pub fn App.save(edit self, store: fn(Game) -> Text?) -> Bool {
  if store(@game) is some(problem) {
    @message = "Not saved: {problem}"
    return false
  }

  @saved_turn = @game.turn
  true
}

// The seasons that have ended since the last save.
pub fn App.unsaved_seasons(self) -> Int { (@game.turn - @saved_turn) / season_turns }

pub fn App.begin_season(edit self) {
  @game.begin_season()
  @is_heading_home = false
  @message = "The train has left {game.train_bundles} bundles of straw at the halt."
}

// Starts again in the next desert.
pub fn App.start_over(edit self) { self = App { game: Game.new(@game.seed +% 1) } }

// What she's told after a key. It may take two rows, but the season's report leaves only one.
fn report(news: [News], stop: Stop?, is_between_seasons: Bool) -> Text {
  max_rows = if is_between_seasons { 1 } else { 2 }
  var told = main_sentences(news)
  if stop is some(reason) { told.push(reason.message) }

  // The season's report counts the carts that got through.
  if is_between_seasons and in_rows(told).size > max_rows {
    told.retain(sentence => sentence != describe(:cart_passed))
  }

  // These come last, and only get the room that's left.
  var asides = news.filter(item => item is :dropped_straw(_, _))
  if news.has(:took_root) { asides.push(:took_root) }
  for item in asides {
    longer = told + [describe(item)]
    if in_rows(longer).size <= max_rows { told = longer }
  }

  in_rows(told).join("\n")
}

fn main_sentences(news: [News]) -> List<Text> {
  shown = news.filter(item => match item {
    :rescued | :cart_passed | :cart_stopped(_) => true
    :found_straw(_) => not news.has(:rescued)  // She has dropped it again.
    :dropped_straw(_, _) | :took_root => false
  })

  shown.map(item => describe(item))
}

// No sentence is split between rows.
fn in_rows(sentences: [Text]) -> List<Text> {
  var rows = List<Text>()
  for sentence in sentences {
    if edit rows.last() is some(row) and row.size + 1 + sentence.size <= row_size {
      row.add(" {sentence}")
    } else {
      rows.push(sentence)
    }
  }

  rows
}

fn describe(news: News) -> Text {
  match news {
    :rescued => "Out of water! The carter took you home."
    :took_root => "A shrub has taken root."
    :found_straw(count) => "You found {count.with_noun("lost bundle", "lost bundles")}."
    :dropped_straw(count, spot) =>
      "You dropped {count.with_noun("bundle", "bundles")} at {look.position(spot)}."
    :cart_passed => "The cart got through."
    :cart_stopped(spot) =>
      "Cart stuck {(spot - road.well).with_noun("square", "squares")} from the well!"
  }
}
