// Whole games, to check that the numbers in the rules add up to a fair one.
import crc
import random
import ./corridor
import ./game { Action, Game }
import ./idle
import ./player

// Returns how many seasons the player takes to win, or none if these years aren't enough.
fn seasons_to_win(seed: u32, years: Int) -> Int? {
  var game = Game.new(seed)
  while game.logbook.won_after is none
      and not game.logbook.is_lost()
      and game.turn < years * 4 * 160 {
    player.play_season(edit game)
  }

  game.logbook.won_after
}

// Returns how many seasons it takes to lose by doing nothing, or none if these years aren't enough.
fn seasons_to_lose(seed: u32, years: Int) -> Int? {
  var game = Game.new(seed)
  idle.until(edit game, now => now.logbook.is_lost() or now.turn == years * 4 * 160)
  if game.logbook.is_lost() { game.turn / 160 } else { none }
}

test "steady work wins within two years, though not in the first two seasons" {
  set_time_limit(120s)
  expect seasons_to_win(u32(each(1..=40)), 2) is some(seasons) and seasons > 2
}

test "steady work wins where the shrubs leave one narrow gap" {
  expect seasons_to_win(each(4133, 5144, 5243, 9194, 17754, 19917), 2) is not none
}

fn expect_fair_desert(seed: u32) {
  expect seasons_to_win(seed, 3) is not none
  expect seasons_to_lose(seed, 15) is not none
}

// To search more deserts, run `stet test src/balance.tests --for 10m`.
test "in any desert, steady work wins and doing nothing loses" (seed: u32) {
  set_time_limit(120s)
  expect_fair_desert(seed)
}

test "the check on any desert accepts the slowest loss that's known, which takes 32 seasons" {
  expect seasons_to_lose(56484, 8) == 32
  expect_fair_desert(56484)
}

test "doing nothing loses within three years, though the first cart gets through" {
  var game = Game.new(u32(each(1..=6)))
  idle.for_turns(edit game, 40)
  expect game.logbook.carts == 1
  expect seasons_to_lose(game.seed, 3) is not none
}

// In each of these, the first dunes used to blow away without closing the road, and no more came.
test "doing nothing loses even in a desert that starts with little sand" {
  expect seasons_to_lose(each(1838, 3322, 3397, 3400, 6273, 6986, 7056, 9070), 3) is not none
}

test "a finished corridor keeps the road open after its straw has rotted" {
  var game = Game.new(1)
  for _ in 0..8 { player.play_season(edit game) }
  for _ in 0..8 {
    idle.for_turns(edit game, 160)
    expect game.is_between_seasons and game.logbook.carts == 4
  }

  expect game.land.straws.all(straw => straw is none) and corridor.green_percent(game.land) == 100
}

// These checksums come from the program as it was before she had a shovel, so don't remake them.
test "without a dig, a desert plays as it always has" {
  (seed, expected) = each((7, 2861613705), (188, 3087787856))
  var game = Game.new(u32(seed)), checksum: u32 = 0
  for _ in 0..7 {
    player.play_season(edit game)
    ground = "{game.land.sand.depths} {game.land.straws} {game.land.plants} {game.caches}"
    checksum = crc.crc32(checksum, "{ground} {game.chart} {game.landings} {game.worker}")
  }

  expect checksum == expected
}

// These come from the release that brought the shovel, so don't remake them either. She wanders
// with no regard for her chart or her water, and is often rescued.
test "the same steps and work leave the same sand, straw, plants and carts as they always have" {
  (seed, expected) = each((7, 3003243217), (72, 3258314639))
  steps = [Action.walk(:north), :walk(:east), :walk(:east), :walk(:south), :walk(:west)]
  actions = steps[..] + [Action.press, :plant, :dig, :set_flag]
  var game = Game.new(u32(seed)), rng = random.new(seed), rescues = 0, checksum: u32 = 0
  for _ in 0..4 {
    if game.is_between_seasons { game.begin_season() }
    while not game.is_between_seasons {
      news = game.act(actions[rng.below(actions.size)]) catch _ { continue }
      if news.has(:rescued) { rescues += 1 }
    }

    ground = "{game.land.sand.depths} {game.land.straws} {game.land.plants} {game.caches}"
    carried = "{game.worker} {game.well_straw} {game.halt_straw} {game.logbook.carts}"
    checksum = crc.crc32(checksum, "{ground} {carried}")
  }

  expect rescues >= 4 and checksum == expected
}
