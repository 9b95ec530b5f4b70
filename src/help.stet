// The page that explains the game. It fits a screen of 80 by 24.
import colors { ColorSupport }
import extra/term_ui as ui
import extra/tui { Style }
import ./corridor
import ./logbook
import ./map
import ./plant

const advice = """
  Keep the road open from the well to the halt. Sand {corridor.blocking_depth} deep stops the cart, and {logbook.patience_seasons}
  seasons without a cart lose the game. To win, line both sides with shrubs, at
  most 3 rows from the road, and end a season with it open.

  Sand leaves a square only when the wind beats its shelter, so straw pressed on
  a dune pins it down. Only the wind can clear the road. A seedling roots once
  no sand has come or gone for {plant.rooting_turns} turns, so plant behind a row of straw. Straw
  rots, but shrubs last, and they seed the straw around them.

  Climbing takes water. Fill up at the well, or at the halt if the last cart got
  there. Dim squares are as you last saw them, but a flag keeps watch for you.
  """

const keys = """
  arrows, wasd or hjkl  walk        space  press a grid of straw    p  plant
  r  take a step toward home        f      set a flag               .  wait
  z  rest until the wind changes    ?      show this page           q  quit
  """

pub fn show(palette: ColorSupport) {
  ui.label("Straw Against the Dune", style: Style { color: :yellow, bold: true })
  ui.column(gap: 1, () => {
    ui.text(advice)
    ui.canvas(height: :fixed(map.legend_rows), (edit frame) => map.draw_legend(edit frame, palette))
    ui.text(keys)
    ui.label("Press Enter to play.", style: Style { bold: true })
  })
}
