import ./player

test "squares are counted from the well" {
  expect [road.well, road.halt, 0, grid.area - 1].map(spot => position(spot))
    == ["0E 0N", "33E 0N", "3W 10N", "36E 7S"]
}

test "a remembered square has its age, and names its plant" {
  scene = Scene { depth: 2, seen_at: 4 }
  expect remembered(scene, 165) == "sand 2, seen 1 turn ago."
  expect remembered(Scene { ..scene, plant: :seedling(plant.Seedling { base: 2 }) }, 9)
    == "sand 2, seen 5 turns ago. A seedling."
  expect remembered(Scene { ..scene, plant: :shrub(plant.Shrub { top: 5 }) }, 4)
    == "sand 2, seen 0 turns ago. A rooted shrub."
}

test "when she can see everything, each square is described as it would be if she stood there" {
  var game = Game.new(1)
  for _ in 0..4 {
    player.play_season(edit game)
    for spot in 0..grid.area {
      expect at(game, spot) == ground(game.land, game.weather(), spot)
    }
  }
}
