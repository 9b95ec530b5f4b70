import ./game { altered }
import ./idle
import ./player
import ./screens {
  cursor_on, expect_all, rest_and_walk, rest_through, screen_past_help, to_the_halt,
}
import ./worker { Worker }

data Square { marks: Text, style: Style }

fn squares_of(
  game: Game,
  trail: [Spot],
  palette: ColorSupport,
  cursor: Spot? = none,
) -> List<Square> {
  var frame = Frame.new((columns, grid.height)), cells = List<(Char, Style)>()
  draw(edit frame, game, trail, cursor, palette)
  for index, row in frame.runs() {
    for run in row {
      for mark in run.text.chars { cells.push((mark, run.style)) }
    }

    cells.grow_to((index + 1) * columns, (' ', Style {}))
  }

  List.filled_by(grid.area, spot => Square {
    marks: "{cells[2 * spot].0}{cells[2 * spot + 1].0}",
    style: cells[2 * spot].1,
  })
}

// What the terminal is sent for this square.
fn Square.sent(self, palette: ColorSupport) -> Text {
  tui.format_runs([tui.Run { text: @marks, style: @style }], palette)
}

const everywhere: List<Spot> = List.filled_by(grid.area, spot => Spot(spot))

// A game with old and new work on it, a flag, and a road that's been left to silt up.
fn weathered_game() -> Game {
  var game = Game.new(1)
  player.play_season(edit game)
  idle.for_turns(edit game, 4 * 160 + 60)
  for action in [game.Action.walk(:west), :press, :plant, :walk(:west), :set_flag, :walk(:west)] {
    _ = game.act(action)
  }

  game
}

// --- Sand and straw ---

test "hopping sand is drawn along the wind" {
  expect not screen_past_help(1, "").contains("¦")
    and screen_past_help(1, "zdddddddddd").contains("¦")
}

// The height of the rotting straw that she should see on this square, or 0 if there's none.
fn rot_height(game: Game, spot: Spot) -> Int {
  scene = game.chart[spot]
  is_covered = spot == game.worker.spot
    or scene.plant is not none
    or scene.has_cache
    or scene.mark is some(:flag(_))
  pressed = scene.straw else return 0
  if is_covered or pressed.age < 5 * 160 { 0 } else { min(pressed.base + 3 - scene.depth, 3) }
}

test "on any terminal, a square's marks alone say if its straw is rotting, and how high it is" {
  var meanings = Map<Text, Int>(), seen = Set<(Int, Bool)>()
  for seed in 1..=4 {
    var game = Game.new(u32(seed))
    for _ in 0..8 {
      player.play_season(edit game)
      game.begin_season()
      in_view = game.in_view()
      for palette in ColorSupport.all {
        for spot, square in squares_of(game, everywhere.filter(spot => spot % 2 == 0), palette) {
          height = rot_height(game, spot)
          expect meanings.get_or_insert(square.marks, height) == height
          seen.add((height, in_view[spot]))
        }
      }
    }
  }

  // Each height came up in sight and out of it, with the same marks everywhere.
  expect seen.size == 8 and meanings.count((_, height) => height > 0) == 3
  var legend = Frame.new((columns, legend_rows))
  draw_legend(edit legend, :no_color)
  for marks, height in meanings {
    if height > 0 { expect legend.text().contains(marks) }
  }
}

test "rotting straw is still gray where there's color" {
  rotting = straw_tile(Straw { base: each(0..=2), age: 5 * 160 }, 2)
  expect rotting.style(each(:ansi256, :true_color)).color == :rgb(190, 184, 170)
}

// --- The road ---

test "the road runs from the well to the halt" {
  expect screen_past_help(1, "a").contains("@ (){"──".repeat(32)}╥╥")
}

test "a flag doesn't hide a blocked road, and Tab still stops on it" {
  keys = rest_and_walk(3, 7, 13, 0) + "....fa"
  expect_all(screen_past_help(72, keys), ["Road blocked", "Flags 2", "@ ><"])
  expect_all(screen_past_help(72, keys + "x" + "\t".repeat(5)), ["13E 0N: sand 3", "@ >«"])
}

test "straw that she drops on a drift is told, and Tab finds it, but the road shows as blocked" {
  stopped = rest_through(1) + "zzd" + ".".repeat(52) + to_the_halt
  expect cursor_on(screen_past_help(7, stopped + "x")) == (28, 0)
  keys = stopped + ".".repeat(14) + "d"
  rows = screen_past_help(7, keys).lines()
  expect rows[0].contains("turn 156/160")
  expect rows[22] == "Out of water! The carter took you home. You dropped 6 bundles at 29E 0N."
  expect rows[12].char_list()[64..66] == ['>', '<']
  expect screen_past_help(7, keys + "x\t\t\t\t").lines()[21] == "29E 0N: sand 3, seen 20 turns ago."
}

type Column = Int where 0 <= it < 40

test "whatever else is on it, the road shows as blocked just where her chart says so" (
  scenes: [Scene; 40],
  column: Column,
  has_trail: Bool,
) {
  var known = Game.new(1).chart, frame = Frame.new((80, 18))
  squares = List.filled_by(40, x => grid.at(x, 10))
  for x, spot in squares { known[spot] = scenes[x] }
  game = altered(Game.new(1), chart: known, worker: Worker { spot: squares[column] })
  draw(edit frame, game, if has_trail { squares } else { [] }, none, :no_color)
  marks = frame.text().lines()[10].pad_end(80).char_list()
  expect marks[2 * column] == '@'
  for x, scene in scenes {
    is_blocked = 3 < x < 36 and scene.depth >= 3
    expect (marks[2 * x..2 * x + 2] == ['>', '<']) == (is_blocked and x != column)
  }
}

// --- Trails and the cursor ---

test "the way home is shown while she follows it, and when her water is low" {
  expect screen_past_help(1, "dddd").contains("Water 96 (4 to the well)")
  expect screen_past_help(1, "dddd").contains("()──────@")
    and screen_past_help(1, "ddddr").contains("()o o @")
  expect screen_past_help(1, "dddd" + ".".repeat(80)).contains("()o o o @")
}

test "the trail home doesn't hide a seedling or straw" {
  rows = screen_past_help(7, "ww pwwfr").lines()
  expect rows[10].char_list()[6..8] == ['v', ' '] and rows[11].char_list()[6..8] == ['#', '#']
}

test "while she looks, the trail leads to the cursor and not home" {
  expect screen_past_help(7, "ddddrxddd").contains("()────@ o o o«──")
  expect screen_past_help(7, "ddddrxdddx").contains("()o o @ ────────")
}

test "a trail hides only sand, footprints and open road, and tints the rest where there's color" {
  game = weathered_game()
  bare = ["  ", ". ", "..", "~ ", "~~", "≈~", "≈≈", "',", "──", "┴┴", "┬┬", "══", "¦ ", "/ ", "\\ "]
  var kept = Set<Text>()
  for palette in ColorSupport.all {
    plain = squares_of(game, [], palette)
    for spot, square in squares_of(game, everywhere, palette) {
      if bare.has(plain[spot].marks) {
        expect square.marks == "o "
      } else {
        expect square.marks == plain[spot].marks
        is_tinted = square.sent(palette) != plain[spot].sent(palette)
        expect is_tinted == (palette is :ansi256 | :true_color)
        kept.add(square.marks)
      }
    }
  }

  expect ["##", "XX", "v ", "♣♣", "|>", "[]", "><", "()", "╥╥"].filter(marks => not kept.has(marks))
    == []
}

test "on any terminal, the cursor shows by its mark on every kind of square, and on no other" {
  game = weathered_game()
  for palette in ColorSupport.all {
    plain = squares_of(game, [road.well + 1], palette)
    for marks, spot in Map.of(everywhere, spot => (plain[spot].marks, spot)) {
      squares = squares_of(game, [road.well + 1], palette, spot)
      expect squares[spot].marks == "{marks.char_list()[0]}«" and squares[spot].style.reverse
      expect everywhere.filter(other => squares[other].marks != plain[other].marks) == [spot]
    }
  }
}
