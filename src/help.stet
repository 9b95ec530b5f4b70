// The two pages that explain the game. Each fits a screen of 80 by 24.
import colors { ColorSupport }
import extra/term_ui as ui
import extra/tui { Style }
import ./app { HelpPage }
import ./corridor
import ./logbook
import ./map
import ./plant

const advice = """
  Keep the road open from the well to the halt. Sand {corridor.blocking_depth} deep stops the cart, and {logbook.patience_seasons}
  seasons without a cart lose the game. To win, line both sides with shrubs, at
  most 3 rows from the road, and end a season with it open.

  Sand leaves a square only when the wind beats its shelter, so straw pressed on
  a dune pins it down. A dig throws loose sand downwind. A seedling roots once
  no sand has come or gone for {plant.rooting_turns} turns, so plant behind a row of straw. Straw
  rots, but shrubs last, and they seed the straw around them.

  Climbing takes water. Fill up at the well, or at the halt if the last cart got
  there. Dim squares are as you last saw them, but a flag keeps watch for you.
  """

const keys = """
  arrows, wasd or hjkl  walk        space  press a grid of straw    p  plant
  r  take a step toward home        f      set a flag    .  wait    e  dig
  z  rest until the wind changes    ?      show this page           q  quit
  """

const trip_advice = """
  Looking is free. Squares are counted from the well, so 3W 7S is three west and
  seven south. Out of sight, you're told what you last saw, and how long ago.

  The trail is the route that takes least water, by the dunes you last saw. It's
  priced there, and on to the nearest water, and you need more than both parts
  together. Single steps may take any risk. Between seasons you can only look.

  A walk is planned afresh at each step. It stops early if you have no way there
  and back or too little water for it, if you find straw, if a cart gets stuck,
  if a sandstorm rises, or if the season ends.

  Home is the nearest water: the well, or the halt while it has some. The water
  warning, r and z go by that. A trail hides only sand, footprints and open road.
  """

const trip_keys = """
  x  look over the map, with the cursor «        enter     walk to the cursor
  arrows, wasd or hjkl  move it one square       esc or x  close the cursor
  WASD or HJKL          move it five squares
  tab  jump to the well, the halt, and then each flag, lost bundle and seedling
  """

pub fn show(page: HelpPage, palette: ColorSupport) {
  ui.label("Straw Against the Dune", style: Style { color: :yellow, bold: true })
  ui.column(gap: 1, () => match page {
    :basics => {
      ui.text(advice)
      ui.canvas(
        height: :fixed(map.legend_rows),
        (edit frame) => map.draw_legend(edit frame, palette),
      )
      ui.text(keys)
      footer("Tab tells how to look with x, and plan a trip.")
    }
    :trips => {
      ui.text(trip_advice)
      ui.text(trip_keys)
      footer("Tab goes back to the first page.")
    }
  })
}

fn footer(other_page: Str) {
  ui.label("Press Enter to play. {other_page}", style: Style { bold: true })
}
