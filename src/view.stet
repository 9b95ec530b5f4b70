// What the screen shows, and what each key does.
import extra/term_ui as ui
import extra/tui { Style }
import ./game { Game }
import ./grid
import ./map
import ./weather { season_turns, spell_turns }

// This runs again after every key, so it changes the state only inside a key's handler.
pub fn show(edit game: Game) {
  header(game)
  ui.canvas(
    width: :fixed(map.columns),
    height: :fixed(grid.height),
    (edit frame) => map.draw(edit frame, game),
  )

  if ui.is_pressed(:char('.'), help: "wait") { game.pass_turn() }
  if ui.is_pressed(:char('q'), help: "quit") { ui.quit() }
  ui.key_help()
}

fn header(game: Game) {
  season = weather.season_at(game.turn).title
  turn = game.turn % season_turns + 1
  date = "{season}, year {weather.year_at(game.turn)}, turn {turn}/{season_turns}"
  ui.label("Straw Against the Dune   {date}", style: Style { bold: true })
  ui.label(forecast(game))
}

fn forecast(game: Game) -> Text {
  now = game.weather()
  wait = spell_turns - game.turn % spell_turns
  next = weather.at(game.seed, game.turn + wait)
  "Wind {now.force} from the {now.source.title}. In {wait}: {next.strength.title} from the {next.source.title}."
}
