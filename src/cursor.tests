import extra/term_ui as ui
import ./app { App }
import ./game { Game }
import ./plant { Seedling, Shrub }
import ./screens { cursor_on, render, rest_through, restful_season, screen_past_help }
import ./straw { Straw }

test "the cursor moves as far as it's told, or to the edge" (spot: Spot) {
  (direction, squares) = (each(grid.straight_directions), each(1, 5))
  var cursor = Cursor.new(spot)
  cursor.move(direction, squares)
  expect cursor.spot % 40 == (spot % 40 + squares * direction.east_by).clamp(0, 39)
  expect cursor.spot / 40 == (spot / 40 + squares * direction.south_by).clamp(0, 17)
}

test "Tab goes to the well, the halt, and then each flag, bundle and seedling in reading order" {
  var known = chart.blank(), cursor = Cursor.new(each(road.well, road.halt, 50))
  known[3].plant = :shrub(Shrub { top: 3 })
  known[4].straw = Straw { base: 0 }
  known[5].mark = :footprints
  known[50].has_cache = true
  for spot in [39, 700] { known[spot].plant = :seedling(Seedling { base: 0 }) }
  for spot in [40, road.well, road.halt, 700] { known[spot].mark = :flag(0) }
  for spot in [road.well, road.halt, 39, 40, 50, 700, road.well, road.halt] {
    cursor.jump_to_landmark(known)
    expect cursor.spot == spot
  }
}

// --- On the screen ---

test "x puts a cursor on her square, which walking keys move by one, and their capitals by five" {
  expect cursor_on(screen_past_help(7, "w")) is none
    and cursor_on(screen_past_help(7, "wx")) == (0, -1)
  expect cursor_on(screen_past_help(7, each("xwddsa", "xklljh", "x\x1b[A\x1b[C\x1b[C\x1b[B\x1b[D")))
    == (1, 0)
  expect cursor_on(screen_past_help(7, each("xWDDSA", "xKLLJH"))) == (5, 0)
  expect cursor_on(screen_past_help(7, "xddAASS")) == (-3, 7)
}

test "while the cursor is open other keys do nothing, and closing it leaves all as it was" {
  expect screen_past_help(7, "xdd pzfr.qcnXy") == screen_past_help(7, "xdd")
  expect screen_past_help(7, "xdd pzAASS\t" + each("\x1b", "x")) == screen_past_help(7, "")
}

test "Tab goes to the well, the halt, her flag, her seedling and the well again" {
  stops = [1, 2, 3, 4, 5].filter_map(
    tabs => cursor_on(screen_past_help(7, "ww pwwfx" + "\t".repeat(tabs)))
  )
  expect stops == [(0, 0), (33, 0), (0, -4), (0, -2), (0, 0)]
}

test "between seasons she can look, and meanwhile no key saves, goes on or quits" {
  var app = App.new(Game.new(1)), session = ui.Session.new((80, 24)), saves = 0
  is_lost = each(false, true)
  session.send_keys("\r" + rest_through(if is_lost { 7 } else { 0 }) + restful_season + "xd\rcnq")
  frame = render(edit app, edit session, _ => {
    saves += 1
    none
  })

  expect saves == 0 and not session.has_quit() and frame.text().contains("@ ─«")
  expect app.game.is_between_seasons and app.game.logbook.is_lost() == is_lost
}
