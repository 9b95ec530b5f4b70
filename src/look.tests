import random
import extra/tui
import ./app { App }
import ./cursor { Cursor }
import ./fixtures
import ./game { after_a_look, altered, with_heaps }
import ./idle
import ./player
import ./screens { frame_after, screen_past_help }
import ./worker { Worker }

test "squares are counted from the well" {
  expect [road.well, road.halt, 0, grid.area - 1].map(spot => position(spot))
    == ["0E 0N", "33E 0N", "3W 10N", "36E 7S"]
}

test "a remembered square has its age, and names its plant" {
  scene = Scene { depth: 2, seen_at: 4 }
  expect remembered(scene, 165) == "sand 2, seen 1 turn ago."
  expect remembered(Scene { ..scene, plant: :seedling(plant.Seedling { base: 2 }) }, 9)
    == "sand 2, seen 5 turns ago. A seedling."
  expect remembered(Scene { ..scene, plant: :shrub(plant.Shrub { top: 5 }) }, 4)
    == "sand 2, seen 0 turns ago. A rooted shrub."
}

test "when she can see everything, each square is described as it would be if she stood there" {
  var game = Game.new(1)
  for _ in 0..4 {
    player.play_season(edit game)
    for spot in 0..grid.area {
      expect at(game, spot) == ground(game.land, game.weather(), spot)
    }
  }
}

test "the cursor's square is described as she sees it, or as she remembers it" {
  (keys, line) = each(
    ("xdd", "2E 0N: sand 0, wind 3, shelter 0."),
    ("zxDDDDDDWww", "30E 7N: sand 7, seen 20 turns ago."),
    ("ww pwwfx\t\t\t\t", "0E 2N: sand 0, wind 4, shelter 7. Seedling: stable for 4 of 40 turns."),
    ("zz...x\t\t", "33E 0N: sand 0, seen 3 turns ago."),  // The cart brought word of it.
  )
  expect screen_past_help(7, keys).lines().has(line)
}

// --- What's out of her sight ---

test "a dune or a shrub that has come up just out of sight doesn't show in the square beside it" {
  var bare = altered(with_heaps([]), chart: chart.blank())
  while bare.weather().source != :north or bare.weather().strength != :strong {
    bare = altered(bare, turn: bare.turn + 20)
  }

  (edge, beyond) = (road.well - 6 * 40, road.well - 7 * 40)
  expect bare.in_view()[edge] and not bare.in_view()[beyond]
  land = each(fixtures.land_with_heaps([(beyond, 2)]), fixtures.land_with_lone_shrub(beyond))
  var changed = after_a_look(altered(bare, land: land))
  expect at(changed, edge) == at(bare, edge)

  // If she stood there, she would feel it.
  there = Worker { ..bare.worker, spot: edge }
  (changed, bare) = (altered(changed, worker: there), altered(bare, worker: there))
  expect at(changed, edge) == here(changed) and here(changed) != here(bare)
}

// The whole screen, apart from its top line, which is always current.
fn screen_with_cursor(game: Game, spot: Spot, keys: Str) -> List<List<tui.Run>> {
  var app = App { game, cursor: Cursor.new(spot) }
  frame = frame_after(edit app, keys)
  expect app.game == game
  copy frame.runs()[1..]
}

type Wait = Int where 0 <= it < 160

test "looking costs nothing, and shows the same whatever has happened out of her sight" (
  seed: u32,
  turns: Wait,
  spots: [Spot; 4],
) {
  var game = Game.new(seed), rng = random.new(seed)
  idle.for_turns(edit game, turns)
  in_view = game.in_view()
  land = Land.as_charted(List.filled_by(grid.area, spot => if in_view[spot] {
    game.chart[spot]
  } else {
    Scene { depth: rng.below(10), plant: :seedling(plant.Seedling { base: 0 }) }
  }))

  changed = altered(game, land: land, caches: game.caches.filter(cache => in_view[cache.spot]))
  for spot in 0..grid.area { expect at(changed, spot) == at(game, spot) }
  for tabs, spot in spots {
    keys = "\t".repeat(tabs)
    expect screen_with_cursor(changed, spot, keys) == screen_with_cursor(game, spot, keys)
  }
}
