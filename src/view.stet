// What the screen shows, and what each key does.
import extra/term_ui as ui
import extra/tui { Style }
import ./game { Game }
import ./grid
import ./map

// This runs again after every key, so it changes the state only inside a key's handler.
pub fn show(edit game: Game) {
  ui.label("Straw Against the Dune", style: Style { bold: true })
  ui.canvas(
    width: :fixed(map.columns),
    height: :fixed(grid.height),
    (edit frame) => map.draw(edit frame, game),
  )

  if ui.is_pressed(:char('q'), help: "quit") { ui.quit() }
  ui.key_help()
}
