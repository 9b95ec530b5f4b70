// Whole games, to check that the numbers in the rules add up to a fair one.
import ./corridor
import ./game { Game }
import ./player

test "steady work wins within two years, though not in the first two seasons" {
  var game = Game.new(u32(each(1..=6)))
  for _ in 0..8 {
    if game.logbook.won_after is none { player.play_season(edit game) }
  }

  expect game.logbook.won_after is some(seasons) and seasons > 2
}

test "doing nothing loses within three years, though the first cart gets through" {
  var game = Game.new(u32(each(1..=6)))
  while not game.logbook.is_lost() {
    expect game.turn < 12 * 160
    if game.is_between_seasons { game.begin_season() }
    _ = game.act(:wait)
    if game.turn == 40 { expect game.logbook.carts == 1 }
  }
}

fn is_lost_by_idling(seed: u32, years: Int) -> Bool {
  var game = Game.new(seed)
  while not game.logbook.is_lost() and game.turn < years * 4 * 160 {
    if game.is_between_seasons { game.begin_season() }
    _ = game.act(:wait)
  }

  game.logbook.is_lost()
}

// In each of these, the first dunes used to blow away without closing the road, and no more came.
test "doing nothing loses even in a desert that starts with little sand" {
  expect is_lost_by_idling(each(1838, 3322, 3397, 3400, 6273, 6986, 7056, 9070), 3)
}

test "a finished corridor keeps the road open after its straw has rotted" {
  var game = Game.new(1)
  for _ in 0..8 { player.play_season(edit game) }
  for _ in 0..8 {
    game.begin_season()
    while not game.is_between_seasons { _ = game.act(:wait) }
    expect game.logbook.carts == 4
  }

  expect game.land.straws.all(straw => straw is none) and corridor.green_percent(game.land) == 100
}
