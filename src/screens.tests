// Types keys into the game with no terminal, and reads its screen.
import extra/term_ui as ui
import extra/tui { Frame }
import ./app { App }
import ./game { Game }
import ./view

// Handles the keys that the session has been sent, and returns the screen after the last. `store`
// stands in for saving, and returns why it couldn't, or none.
pub fn render(edit app: App, edit session: ui.Session, store: fn(Game) -> Text?) -> Frame {
  session.render((edit provider) => with ui.View = edit provider {
    view.show(edit app, :true_color, store)
  })
}

// The screen after these keys, in a session of its own in which every save works.
pub fn frame_after(edit app: App, keys: Str, size: (Int, Int) = (80, 24)) -> Frame {
  var session = ui.Session.new(size)
  session.send_keys(keys, uses_alt: false)
  render(edit app, edit session, _ => none)
}

// The keys are all that's typed after the program starts, so a new game is still on its help page.
pub fn screen_from_launch(game: Game, keys: Str, size: (Int, Int) = (80, 24)) -> Text {
  var app = App.new(game)
  frame_after(edit app, keys, size).text()
}

// Starts a new game in this desert, closes the help, and then types the keys.
pub fn screen_past_help(desert: u32, keys: Str) -> Text {
  screen_from_launch(Game.new(desert), "\r{keys}")
}

// Where the cursor's mark is, east and south of the well.
pub fn cursor_on(screen: Str) -> (Int, Int)? {
  for row, line in screen.lines() {
    if line.char_list().find('«') is some(column) { return (column / 2 - 3, row - 12) }
  }

  none
}

pub fn expect_all(screen: Str, texts: [Str]) {
  expect texts.filter(text => not screen.contains(text)) == []
}

// The keys that pass a whole season, by waiting or by resting.
pub const idle_season = ".".repeat(160)
pub const restful_season = "z".repeat(8)

// The keys that open the cursor, and move it this far east and north.
pub fn cursor_by(east: Int, north: Int) -> Text {
  across = if east < 0 { "a" } else { "d" }
  along = if north < 0 { "s" } else { "w" }
  "x{across.repeat(east.abs())}{along.repeat(north.abs())}"
}

pub const to_the_halt = "x\t\t\r"

// The keys that rest through these seasons, and go on from each without saving.
pub fn rest_through(seasons: Size) -> Text { "{restful_season}c".repeat(seasons) }

// The keys that rest through these seasons and spells, and walk from the well.
pub fn rest_and_walk(seasons: Size, spells: Size, east: Int, north: Int) -> Text {
  "{rest_through(seasons)}{"z".repeat(spells)}{cursor_by(east, north)}\r"
}
