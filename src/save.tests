import sim
import system { FakeDisk }
import tasks
import ./idle { after_one_season }
import ./player

with Fs, Disk, FileInfo, FileControl = FakeDisk.new()

test "a game that's saved and loaded plays on just as it would have" {
  var game = Game.new(1), slot = open("game").0
  for _ in 0..2 { player.play_season(edit game) }
  slot.store("game", game)
  var loaded = open("game").1 else panic("it wasn't saved")
  player.play_season(edit game)
  player.play_season(edit loaded)
  expect loaded == game
}

test "a save that's cut short, or is from the middle of a season, is refused" {
  contents = encode(after_one_season(1))
  for size in 0..contents.size by 97 { expect decode(contents[..size]) is none }
  expect decode(encode(Game.new(1))) is none
}

test "a lost game isn't a save" {
  var game = after_one_season(1)
  idle.until(edit game, now => now.logbook.is_lost())
  expect decode(encode(game)) is none
}

test "a save with any one bit changed is refused" {
  var contents = encode(after_one_season(1))
  bit = u8(1) << each(0..8)
  for at in 0..contents.size {
    contents[at] ^= bit
    expect decode(contents) is none
    contents[at] ^= bit
  }
}

test "a save is refused if a sector of it is wiped, or something is added to it" {
  contents = encode(after_one_season(1))
  for start in 0..contents.size by 512 {
    wiped = List.filled_by(contents.size, at => if start <= at < start + 512 {
      u8(0)
    } else {
      contents[at]
    })

    expect wiped == contents or decode(wiped) is none
  }

  expect decode(contents + [each(0, '\n')]) is none
}

// The program wrote this before saves had a checksum. Players have such files, so don't remake it.
const first_save: [u8] = embed "golden/desert-7.bytes"

test "a save from an earlier release still loads, with a checksum or without" {
  header: List<u8> = each([], ['D', 'U', 'N', 'E', 0x1, 0xd0, 0xe3, 0x8])
  Fs.files["game"] = header + first_save
  var (slot, found) = open("game")
  game = found else panic("it wasn't found")
  expect (game.seed, game.turn, game.land.sand.depths.sum(), game.land.shrub_count())
    == (7, 160, 1018, 2)
  expect game.chart.all(scene => scene.age(game.turn) == 0)
  slot.store("game", game)
  expect Fs.files["game"].starts_with("DUNE") and open("game").1 == game
}

test "a full disk leaves the last save, and the next try works" {
  (first, second) = (after_one_season(1), after_one_season(2))
  var slot = open("game").0
  slot.store("game", first)
  Fs.free_bytes = 0
  expect slot.store("game", second) fails io.Error { reason: :full, .. }
  expect open("game").1 == first
  Fs.free_bytes = 1 << 30
  slot.store("game", second)
  expect open("game").1 == second
}

test "a power cut during a save leaves the old game or the new one" {
  (first, second) = (after_one_season(1), after_one_season(2))
  var slot = open("game").0, is_saved = true
  slot.store("game", first)
  Disk.power_loss_after = each(0..10)
  slot.store("game", second) catch _ { is_saved = false }
  Disk.restart(each(0..4))
  found = open("game").1
  expect found == second or (found == first and not is_saved)
}

// These are played once, as the tests are built, which leaves a simulation time for more faults.
const games: List<Game> = [1, 2, 3, 4].map(seed => after_one_season(u32(seed)))

test "whatever the disk does, a failed save spoils nothing, and can be tried again" {
  var slot = open("game").0, last_saved = 0
  slot.store("game", games[0])
  simulate(
    () => for index in 1..=2 {
      slot.store("game", games[index]) catch io.Error(_) { continue }
      last_saved = index
    }
  )

  Disk.restart(Sim.below(9))
  found = open("game").1
  expect games[last_saved..3].any(game => found == game)
  slot.store("game", games[3])
  expect open("game").1 == games[3]
}

test "a backup that's put back during a run isn't overwritten" {
  var slot = open("game").0
  slot.store("game", games[0])
  backup = copy Fs.files["game"]
  slot.store("game", games[1])
  io.save("game", backup)
  expect slot.store("game", games[2]) fails Problem.changed
  expect open("game").1 == games[0]
}

test "a huge file that takes the save's place isn't read in, or overwritten" {
  var slot = open("game").0
  Fs.files["game"] = List.filled(20 << 20, u8(7))
  expect slot.store("game", games[0]) fails Problem.changed
  expect Fs.files["game"].size == 20 << 20
}

test "a limit on the size of files isn't blamed on another run" {
  var slot = open("game").0
  Fs.max_file_size = 100
  expect slot.store("game", games[0]) fails io.Error { reason: :too_large, .. }
}

test "of two runs that save at once, one is told, and the other's game is kept" {
  if each(false, true) { Fs.files["game"] = copy first_save }
  slots = [open("game").0, open("game").0]
  saved = simulate(only: [], () => tasks.map([0, 1], index => {
    var slot = copy slots[index]
    slot.store("game", games[index]) catch Problem(_) { return false }
    true
  }))

  expect saved[0] != saved[1]
  expect open("game").1 == games[if saved[0] { 0 } else { 1 }]
}

test "runs that start while another saves aren't refused, and don't spoil its save" {
  if each(false, true) { Fs.files["game"] = copy first_save }
  var slot = open("game").0
  _ = simulate(
    only: [],
    () => tasks.all(
      () => slot.store("game", games[0]),
      () => check_writable("game"),
      () => check_writable("game"),
    ),
  )

  expect open("game").1 == games[0] and io.list_names(".") == ["game"]
}

test "whatever the disk does, the check at the start makes no save and changes none" {
  had_save = each(false, true)
  if had_save { io.save("game", first_save) }
  simulate(() => check_writable("game") catch _ {})
  Disk.restart(Sim.below(9))
  expect Fs.files.has("game") == had_save
  if had_save { expect Fs.files["game"] == first_save }
}
