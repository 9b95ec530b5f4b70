import ./game { altered }
import ./idle
import ./player
import ./worker { Worker }

// The height of the rotting straw that she should see on this square, or 0 if there's none.
fn rot_height(game: Game, spot: Spot) -> Int {
  scene = game.chart[spot]
  is_covered = spot == game.worker.spot
    or scene.plant is not none
    or scene.has_cache
    or scene.mark is some(:flag(_))
  pressed = scene.straw else return 0
  if is_covered or pressed.age < 5 * 160 { 0 } else { min(pressed.base + 3 - scene.depth, 3) }
}

data Square { marks: Text, style: Style }

fn squares_of(
  game: Game,
  trail: [Spot],
  palette: ColorSupport,
  cursor: Spot? = none,
) -> List<Square> {
  var frame = Frame.new((columns, grid.height)), cells = List<(Char, Style)>()
  draw(edit frame, game, trail, cursor, palette)
  for index, row in frame.runs() {
    for run in row {
      for mark in run.text.chars { cells.push((mark, run.style)) }
    }

    cells.grow_to((index + 1) * columns, (' ', Style {}))
  }

  List.filled_by(grid.area, spot => Square {
    marks: "{cells[2 * spot].0}{cells[2 * spot + 1].0}",
    style: cells[2 * spot].1,
  })
}

// What the terminal is sent for this square.
fn Square.sent(self, palette: ColorSupport) -> Text {
  tui.format_runs([tui.Run { text: @marks, style: @style }], palette)
}

const everywhere: List<Spot> = List.filled_by(grid.area, spot => Spot(spot))

test "on any terminal, a square's marks alone say if its straw is rotting, and how high it is" {
  var meanings = Map<Text, Int>(), seen = Set<(Int, Bool)>()
  for seed in 1..=4 {
    var game = Game.new(u32(seed))
    for _ in 0..8 {
      player.play_season(edit game)
      game.begin_season()
      in_view = game.in_view()
      for palette in ColorSupport.all {
        for spot, square in squares_of(game, everywhere.filter(spot => spot % 2 == 0), palette) {
          height = rot_height(game, spot)
          expect meanings.get_or_insert(square.marks, height) == height
          seen.add((height, in_view[spot]))
        }
      }
    }
  }

  // Each height came up in sight and out of it, with the same marks everywhere.
  expect seen.size == 8 and meanings.count((_, height) => height > 0) == 3
  var legend = Frame.new((columns, legend_rows))
  draw_legend(edit legend, :no_color)
  for marks, height in meanings {
    if height > 0 { expect legend.text().contains(marks) }
  }
}

test "rotting straw is still gray where there's color" {
  rotting = straw_tile(Straw { base: each(0..=2), age: 5 * 160 }, 2)
  expect rotting.style(each(:ansi256, :true_color)).color == :rgb(190, 184, 170)
}

// A game with old and new work on it, a flag, and a road that's been left to silt up.
fn weathered_game() -> Game {
  var game = Game.new(1)
  player.play_season(edit game)
  idle.for_turns(edit game, 4 * 160 + 60)
  for action in [game.Action.walk(:west), :press, :plant, :walk(:west), :set_flag, :walk(:west)] {
    _ = game.act(action)
  }

  game
}

test "a trail hides only sand, footprints and open road, and tints the rest where there's color" {
  game = weathered_game()
  bare = ["  ", ". ", "..", "~ ", "~~", "≈~", "≈≈", "',", "──", "┴┴", "┬┬", "══", "¦ ", "/ ", "\\ "]
  var kept = Set<Text>()
  for palette in ColorSupport.all {
    plain = squares_of(game, [], palette)
    for spot, square in squares_of(game, everywhere, palette) {
      if bare.has(plain[spot].marks) {
        expect square.marks == "o "
      } else {
        expect square.marks == plain[spot].marks
        is_tinted = square.sent(palette) != plain[spot].sent(palette)
        expect is_tinted == (palette is :ansi256 | :true_color)
        kept.add(square.marks)
      }
    }
  }

  expect ["##", "XX", "v ", "♣♣", "|>", "[]", "><", "()", "╥╥"].filter(marks => not kept.has(marks))
    == []
}

test "on any terminal, the cursor shows by its mark on every kind of square, and on no other" {
  game = weathered_game()
  for palette in ColorSupport.all {
    plain = squares_of(game, [road.well + 1], palette)
    for marks, spot in Map.of(everywhere, spot => (plain[spot].marks, spot)) {
      squares = squares_of(game, [road.well + 1], palette, spot)
      expect squares[spot].marks == "{marks.char_list()[0]}«" and squares[spot].style.reverse
      expect everywhere.filter(other => squares[other].marks != plain[other].marks) == [spot]
    }
  }
}

type Column = Int where 0 <= it < 40

test "whatever else is on it, the road shows as blocked just where her chart says so" (
  scenes: [Scene; 40],
  column: Column,
  has_trail: Bool,
) {
  var known = Game.new(1).chart, frame = Frame.new((80, 18))
  squares = List.filled_by(40, x => grid.at(x, 10))
  for x, spot in squares { known[spot] = scenes[x] }
  game = altered(Game.new(1), chart: known, worker: Worker { spot: squares[column] })
  draw(edit frame, game, if has_trail { squares } else { [] }, none, :no_color)
  marks = frame.text().lines()[10].pad_end(80).char_list()
  expect marks[2 * column] == '@'
  for x, scene in scenes {
    is_blocked = 3 < x < 36 and scene.depth >= 3
    expect (marks[2 * x..2 * x + 2] == ['>', '<']) == (is_blocked and x != column)
  }
}
