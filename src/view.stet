// What the screen shows, and what each key does.
import colors { ColorSupport }
import extra/term_ui as ui
import extra/tui { Key, Style }
import ./app { App, HelpPage }
import ./corridor
import ./cursor { Cursor }
import ./game { Game, cart_turns }
import ./grid { Direction, Spot }
import ./help
import ./logbook
import ./look
import ./map
import ./route { Route }
import ./weather { season_turns, spell_turns, turn_in_season }

// The arrows, WASD and the keys of vi.
const walking_keys: [(Direction, [Key; 3]); 4] = [
  (:north, [:up, :char('w'), :char('k')]),
  (:west, [:left, :char('a'), :char('h')]),
  (:south, [:down, :char('s'), :char('j')]),
  (:east, [:right, :char('d'), :char('l')]),
]

// A walking key's capital moves the cursor this many squares.
const leap_squares = 5

const screen_rows = 24

const notice = Style { color: :yellow, bold: true }
const hint = Style { dim: true }

// This runs again after every key, so it changes the state only inside a key's handler. `store`
// saves a game, or returns why it couldn't.
pub fn show(edit app: App, palette: ColorSupport, store: fn(Game) -> Text?) {
  ui.with_size((columns, rows) => {
    if columns < map.columns or rows < screen_rows {
      ui.text(
        "The game needs a window of {map.columns} by {screen_rows}. Enlarge it, or press Ctrl-C to quit."
      )
    } else if app.help_page is some(page) {
      help_page(edit app, page, palette)
    } else {
      desert(edit app, palette, store)
    }
  })
}

fn help_page(edit app: App, page: HelpPage, palette: ColorSupport) {
  help.show(page, palette)
  if ui.is_pressed(:tab) {
    app.help_page = if page is :basics { :trips } else { :basics }
  }

  for key in [Key.enter, :escape, :char(' '), :char('?'), :char('q')] {
    if ui.is_pressed(key) { app.help_page = none }
  }
}

fn desert(edit app: App, palette: ColorSupport, store: fn(Game) -> Text?) {
  if ui.is_pressed(:char('?')) { app.help_page = :basics }
  way_home = app.game.way_home()
  header(app.game)
  ui.canvas(
    width: :fixed(map.columns),
    height: :fixed(grid.height),
    (edit frame) => map.draw(edit frame, app.game, trail(app, way_home), app.cursor?.spot, palette),
  )

  if app.game.is_between_seasons {
    between_seasons(edit app, store)
  } else {
    at_work(edit app, way_home)
  }
}

// The way to the cursor, or else the way home while she follows it or is short of water.
fn trail(app: App, way_home: Route?) -> List<Spot> {
  if app.game.is_between_seasons { return [] }
  if app.cursor is some(cursor) {
    return app.game.way(app.game.worker.spot, cursor.spot)?.spots else []
  }

  shows_way = app.is_heading_home or app.is_short_of_water(way_home)
  if shows_way and way_home is some(way) { way.spots } else { [] }
}

fn at_work(edit app: App, way_home: Route?) {
  pack(app, way_home)
  if app.cursor?.spot is some(spot) { return looking(edit app, spot) }
  ui.label("Here: {look.here(app.game)}")
  ui.label(app.message.first() else "", style: notice)
  if app.message.get(1) is some(second_row) {
    ui.label(second_row, style: notice)
  } else {
    ui.label(
      "wasd walk  x look  space straw  p plant  e dig  r home  z rest  ? help  q quit",
      style: hint,
    )
  }

  working_keys(edit app)
  if app.is_confirming_quit { quit_dialog(edit app) }
}

// The report goes below the map, so that the player can look over the season's work.
fn between_seasons(edit app: App, store: fn(Game) -> Text?) {
  game = app.game
  carts =
    "Desert {game.seed}: {game.logbook.carts} of {season_turns / cart_turns} carts got through."
  ui.label("{carts} {game.land.shrub_count().with_noun("shrub stands", "shrubs stand")} rooted.")
  ui.label(verdict(game), style: notice)
  if app.cursor?.spot is some(spot) { return looking(edit app, spot) }
  ui.label(app.message.first() else "")
  if game.logbook.is_lost() {
    ui.label("n new desert, whose first save replaces this game's  q quit  x look", style: hint)
    if ui.is_pressed(:char('n')) { app.start_over() }
    if ui.is_pressed(:char('q')) { ui.quit() }
  } else {
    ui.label(
      "enter save & go on  c go on unsaved  q save & quit  ctrl-c quit unsaved  x look",
      style: hint,
    )
    if ui.is_pressed(:enter) and app.save(store) { return app.begin_season() }
    if ui.is_pressed(:char('c')) { return app.begin_season() }
    if ui.is_pressed(:char('q')) and app.save(store) { ui.quit() }
  }

  if ui.is_pressed(:char('x')) { app.open_cursor() }
}

fn verdict(game: Game) -> Text {
  if game.logbook.won_after is some(seasons) {
    return "You won! The green corridor took {seasons} seasons. Stay and tend it if you like."
  }

  if game.logbook.is_lost() {
    return "A year without water. The railway has closed the halt."
  }

  if game.logbook.shut_seasons == 0 { return "The railway is content." }
  left = logbook.patience_seasons - game.logbook.shut_seasons
  "The railway will close the halt unless a cart comes within {left.with_noun("season", "seasons")}."
}

fn working_keys(edit app: App) {
  for (direction, keys) in walking_keys {
    for key in keys {
      if ui.is_pressed(key) { app.act(:walk(direction)) }
    }
  }

  if ui.is_pressed(:char(' ')) { app.act(:press) }
  if ui.is_pressed(:char('p')) { app.act(:plant) }
  if ui.is_pressed(:char('e')) { app.act(:dig) }
  if ui.is_pressed(:char('f')) { app.act(:set_flag) }
  if ui.is_pressed(:char('r')) { app.act(:head_home) }
  if ui.is_pressed(:char('z')) { app.rest() }
  if ui.is_pressed(:char('.')) { app.act(:wait) }
  if ui.is_pressed(:char('x')) { app.open_cursor() }
  if ui.is_pressed(:char('q')) { app.is_confirming_quit = true }
}

// The screen's last rows and the keys, while the cursor is open.
fn looking(edit app: App, spot: Spot) {
  ui.label("{look.position(spot)}: {look.at(app.game, spot)}")
  moves = "wasd move  WASD by {leap_squares}  tab landmarks"
  if app.game.is_between_seasons {
    ui.label("{moves}  esc or x close  ? help", style: hint)
  } else {
    ui.label(look.price(app.game, spot), style: notice)
    ui.label("{moves}  enter walk there  esc or x close  ? help", style: hint)
    if ui.is_pressed(:enter) { app.walk_to(spot) }
  }

  if edit app.cursor is some(cursor) { cursor_keys(edit cursor, app.game) }
  if ui.is_pressed(:escape) or ui.is_pressed(:char('x')) { app.cursor = none }
}

fn cursor_keys(edit cursor: Cursor, game: Game) {
  for (direction, keys) in walking_keys {
    for key in keys {
      if ui.is_pressed(key) { cursor.move(direction, 1) }
      if key is :char(letter) and ui.is_pressed(:char(letter.upper_ascii())) {
        cursor.move(direction, leap_squares)
      }
    }
  }

  if ui.is_pressed(:tab) { cursor.jump_to_landmark(game.chart) }
}

fn quit_dialog(edit app: App) {
  ui.dialog("quit", "Quit?", () => {
    ui.text("The game is only saved between seasons, so this season's work would be lost.")
    unsaved = app.unsaved_seasons()
    if unsaved > 0 {
      seasons = unsaved.with_noun("earlier season", "earlier seasons")
      ui.text("So would {seasons}, still unsaved.", style: notice)
    }

    if ui.is_pressed(:char('y'), help: "quit") { ui.quit() }
    if ui.is_pressed(:char('n'), help: "keep working") or ui.is_pressed(:escape) {
      app.is_confirming_quit = false
    }

    ui.key_help()
  })
}

fn header(game: Game) {
  ui.row(gap: 3, () => {
    ui.label(date(game), style: Style { bold: true })
    if corridor.first_drift(game.land) is none {
      ui.label("Road open")
    } else {
      ui.label("Road blocked", style: Style { color: :red, bold: true })
    }

    ui.label("Cart in {game.turns_to_cart()}")
    ui.label("Green {corridor.green_percent(game.land)}%", style: Style { color: :green })
  })

  ui.label(forecast(game))
}

fn date(game: Game) -> Text {
  season = "{weather.season_at(game.turn).title}, year {weather.year_at(game.turn)}"
  if game.is_between_seasons { return "Before {season}" }
  "{season}, turn {turn_in_season(game.turn) + 1}/{season_turns}"
}

fn forecast(game: Game) -> Text {
  if game.is_between_seasons { return "Outlook: {weather.season_at(game.turn).outlook}" }
  now = game.weather()
  wait = spell_turns - game.turn % spell_turns
  next = weather.at(game.seed, game.turn + wait)
  coming = "{next.strength.title} from the {next.source.title}"
  "Wind {now.force} from the {now.source.title}. In {wait.with_noun("turn", "turns")}, {coming}."
}

fn pack(app: App, way_home: Route?) {
  game = app.game
  home: Text = if way_home is some(way) { look.water_to(way) } else { "cut off" }
  color: tui.Color = if app.is_short_of_water(way_home) { :red } else { :cyan }
  ui.row(gap: 2, () => {
    ui.label("Water {game.worker.water} ({home})", style: Style { color })
    ui.label("Straw {game.worker.bundles} (well {game.well_straw}, halt {game.halt_straw})")
    ui.label("Seedlings {game.worker.seedlings}")
    ui.label("Flags {game.worker.flags}")
  })
}
