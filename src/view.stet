// What the screen shows, and what each key does.
import extra/term_ui as ui
import extra/tui { Key, Style }
import ./app { App }
import ./corridor
import ./game { Game, cart_turns }
import ./grid { Direction }
import ./map
import ./plant
import ./weather { season_turns, spell_turns }
import ./wind

// The arrows, WASD and the keys of vi.
const walking_keys: [(Direction, [Key; 3]); 4] = [
  (:north, [:up, :char('w'), :char('k')]),
  (:west, [:left, :char('a'), :char('h')]),
  (:south, [:down, :char('s'), :char('j')]),
  (:east, [:right, :char('d'), :char('l')]),
]

const low_water = 25

// This runs again after every key, so it changes the state only inside a key's handler.
pub fn show(edit app: App) {
  header(app.game)
  ui.canvas(
    width: :fixed(map.columns),
    height: :fixed(grid.height),
    (edit frame) => map.draw(edit frame, app.game),
  )

  pack(app.game)
  ui.label(ground_report(app.game))
  ui.label(app.message, style: Style { color: :yellow, bold: true })
  ui.label("arrows walk  space straw  p plant  . wait  q quit", style: Style { dim: true })
  working_keys(edit app)
}

fn working_keys(edit app: App) {
  for (direction, keys) in walking_keys {
    for key in keys {
      if ui.is_pressed(key) { app.act(:walk(direction)) }
    }
  }

  if ui.is_pressed(:char(' ')) { app.act(:press) }
  if ui.is_pressed(:char('p')) { app.act(:plant) }
  if ui.is_pressed(:char('.')) { app.act(:wait) }
  if ui.is_pressed(:char('q')) { ui.quit() }
}

fn header(game: Game) {
  season = weather.season_at(game.turn).title
  turn = game.turn % season_turns + 1
  date = "{season}, year {weather.year_at(game.turn)}, turn {turn}/{season_turns}"
  ui.row(gap: 3, () => {
    ui.label(date, style: Style { bold: true })
    if corridor.first_drift(game.land) is none {
      ui.label("Road open")
    } else {
      ui.label("Road blocked", style: Style { color: :red, bold: true })
    }

    ui.label("Cart in {cart_turns - game.turn % cart_turns}")
    ui.label("Green {corridor.green_percent(game.land)}%", style: Style { color: :green })
  })

  ui.label(forecast(game))
}

fn forecast(game: Game) -> Text {
  now = game.weather()
  wait = spell_turns - game.turn % spell_turns
  next = weather.at(game.seed, game.turn + wait)
  coming = "{next.strength.title} from the {next.source.title}"
  "Wind {now.force} from the {now.source.title}. In {wait.with_noun("turn", "turns")}, {coming}."
}

fn pack(game: Game) {
  water = game.worker.water
  ui.row(gap: 3, () => {
    ui.label("Water {water}", style: Style { color: if water <= low_water { :red } else { :cyan } })
    ui.label("Straw {game.worker.bundles} (well {game.well_straw}, halt {game.halt_straw})")
    ui.label("Seedlings {game.worker.seedlings}")
  })
}

// Describes the square that she's standing on.
fn ground_report(game: Game) -> Text {
  spot = game.worker.spot
  force = wind.at(game.land.sand, game.weather(), spot)
  growing: Text = match game.land.plants[spot] {
    some(:seedling(seedling)) =>
      " Seedling: stable for {seedling.stable_turns} of {plant.rooting_turns} turns."
    some(:shrub(_)) => " A rooted shrub."
    none => ""
  }

  "Here: sand {game.land.depth(spot)}, wind {force}, shelter {game.land.shelter(spot)}.{growing}"
}
