import ./player

// The height of the rotting straw that she should see on this square, or 0 if there's none.
fn rot_height(game: Game, spot: Spot) -> Int {
  scene = game.chart[spot]
  is_covered = spot == game.worker.spot
    or scene.plant is not none
    or scene.has_cache
    or scene.mark is some(:flag(_))
  pressed = scene.straw else return 0
  if is_covered or pressed.age < 5 * 160 { 0 } else { min(pressed.base + 3 - scene.depth, 3) }
}

fn marks_of(game: Game, palette: ColorSupport) -> List<Text> {
  var frame = Frame.new((columns, grid.height))
  draw(edit frame, game, [road.well + 1], palette)
  rows = frame.runs().map(row => row.map(run => run.text).join("").pad_end(columns))
  cells = rows.join("").char_list()
  List.filled_by(grid.area, spot => "{cells[2 * spot]}{cells[2 * spot + 1]}")
}

test "on any terminal, a square's marks alone say if its straw is rotting, and how high it is" {
  var meanings = Map<Text, Int>(), seen = Set<(Int, Bool)>()
  for seed in 1..=4 {
    var game = Game.new(u32(seed))
    for _ in 0..8 {
      player.play_season(edit game)
      game.begin_season()
      in_view = game.in_view()
      for palette in ColorSupport.all {
        for spot, marks in marks_of(game, palette) {
          height = rot_height(game, spot)
          expect meanings.get_or_insert(marks, height) == height
          seen.add((height, in_view[spot]))
        }
      }
    }
  }

  // Each height came up in sight and out of it, with the same marks everywhere.
  expect seen.size == 8 and meanings.count((_, height) => height > 0) == 3
  var legend = Frame.new((columns, legend_rows))
  draw_legend(edit legend, :no_color)
  for marks, height in meanings {
    if height > 0 { expect legend.text().contains(marks) }
  }
}

test "rotting straw is still gray where there's color" {
  rotting = straw_tile(Straw { base: each(0..=2), age: 5 * 160 }, 2)
  expect rotting.style(each(:ansi256, :true_color)).color == :rgb(190, 184, 170)
}
