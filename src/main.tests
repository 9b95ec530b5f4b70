// These tests run the real main on a fake terminal. Time is simulated, so waiting takes no time.
import file_details
import sockets { FakeSignals }
import system { FakeDisk, FakeEnv, FakeLog, FakeStdin, FakeStdout }
import tasks
import unix { FakeTerminal }
import extra/tui
import ./idle
import ./player
import ./screens { idle_season, rest_through }

with Env = FakeEnv.new(),
  Fs, Disk, FileInfo, FileControl = FakeDisk.new(),
  Log = FakeLog.new(),
  Signals = FakeSignals.new(),
  Stdin = FakeStdin { input: [], stays_open: true },
  Stdout, Console = FakeStdout.new(),
  Terminal = FakeTerminal.new()

test "q quits, and the terminal is put back" {
  // If the q were lost, the program would rightly keep running.
  run_as_written()
  Stdin.after(1s, "\r")
  Stdin.after(2s, "qy")
  expect main() == 0 and Terminal.mode is :normal
  expect Stdout.out.contains("Autumn, year 1")
}

test "Ctrl-C isn't a success" {
  run_as_written()
  Stdin.after(1s, each("\x03", "\rx\x03"))
  expect main() == 130
}

test "the terminal is put back after SIGTERM" {
  run_as_written()  // If the signal were lost, the program would rightly keep running.
  Signals.after(1s, :term)
  _ = main()
  expect Terminal.mode is :normal and Signals.exit_signal == :term
}

test "it says so if there's no terminal" {
  Terminal.attached = false
  expect main() == 1 and Log.lines.any(line => line.contains("can't use the terminal"))
}

fn saved_turn(path: Path) -> Size? { save.open(path).1?.turn }

test "a game is saved between seasons, and the next run carries on from there" {
  run_as_written()
  Stdin.after(1s, "\r" + idle_season + "\r" + "dddqy")
  expect main() == 0 and saved_turn("straw.save") == 160
  Stdin.after(1s, "\r" + idle_season + "q")
  expect main() == 0 and saved_turn("straw.save") == 320
}

test "quitting after a loss keeps the last save" {
  run_as_written()
  var game = Game.new(1), slot = save.open("straw.save").0
  idle.until(edit game, now => now.logbook.shut_seasons == 3)
  slot.store("straw.save", game)
  Stdin.after(1s, "c" + idle_season + "\rq")
  expect main() == 0 and save.open("straw.save").1 == game
}

test "c goes on without saving" {
  run_as_written()
  Stdin.after(1s, "\r" + idle_season + "cqy")
  expect main() == 0 and Fs.files.is_empty()
}

fn last_screen() -> tui.Frame {
  var pane = tui.Pane.new(80, 24, 0)
  _ = pane.push(Stdout.out.cut_bytes("\x1b[?1049l").0)
  pane.frame(0)
}

test "if the save fails, it says so and doesn't quit" {
  run_as_written()
  Fs.free_bytes = 0
  Stdin.after(1s, "\r" + idle_season + each("q", "\r"))
  Stdin.after(5s, "\x03")
  expect main() == 130 and last_screen().text().contains("Not saved")
}

// Starts a new game, and tries to save its first season after the mishap.
fn save_after(mishap: concurrent fn() fails io.Error) {
  Stdin.after(2s, "\r" + idle_season + "q")
  Stdin.after(5s, "\x03")
  (code, _) = tasks.all(
    () => main(),
    () => {
      _ = tasks.sleep(1s)
      mishap()
    },
  )

  expect code == 130
}

test "a long path doesn't hide why the save failed" {
  run_as_written()
  folder: Path = "/home/somebody/Documents/games/straw-against-the-dune"
  io.make_folders(folder)
  Env.arguments = ["{folder}/mine.save"]
  save_after(() => io.remove(folder))
  expect last_screen().text().contains("no such file or folder")
}

test "however long the path is, the screen says why a save failed" {
  run_as_written()
  folder = "f".repeat(each(1, 50, 80, 250))
  Env.arguments = ["{folder}/game"]
  reason = each(system.FsError.missing, system.FsError.full)
  io.make_folders("./{folder}")
  save_after(() => if reason is :full { Fs.free_bytes = 0 } else { io.remove("./{folder}") })
  expect last_screen().text().contains("{reason}")
}

test "a file that isn't a saved game is left alone" {
  run_as_written()
  Env.arguments = ["list"]
  Fs.files["list"] = copy "shopping list".bytes
  expect main() == 1 and Fs.files["list"] == "shopping list"
  expect Log.lines.any(line => line.contains("doesn't hold a saved game"))
}

test "a damaged save is refused, and left alone" {
  run_as_written()
  Stdin.after(1s, "\r" + idle_season + "q")
  expect main() == 0
  Fs.files["straw.save"][3000] ^= 1
  damaged = copy Fs.files["straw.save"]
  expect main() == 1 and Fs.files["straw.save"] == damaged
  expect Log.lines.any(line => line.contains("is damaged"))
}

test "a huge file that's named by mistake is refused without being read in" {
  run_as_written()
  Env.arguments = ["film"]
  Fs.files["film"] = List.filled(20 << 20, u8(7))
  expect main() == 1 and Log.lines.any(line => line.contains("doesn't hold a saved game"))
  expect not Fs.read.calls.any(call => call.result is :ok(_))
}

test "a file that can't be read doesn't start a new game" {
  run_as_written()
  io.make_folders("straw.save")
  expect main() == 1 and Log.lines.any(line => line.contains("can't load"))
}

test "a seed chooses a new game's desert, and is refused for a saved one" {
  run_as_written()
  Env.arguments = ["mine", "--seed", "7"]
  Stdin.after(1s, "\r" + idle_season + "q")
  expect main() == 0 and save.open("mine").1?.seed == 7
  expect main() == 2
}

test "a missing folder is refused before the game starts" {
  run_as_written()
  Env.arguments = ["nowhere/mine.save", "--seed", "7"]
  Stdin.after(1s, "\x03")
  expect main() == 1 and Stdout.out.is_empty() and io.list_names(".") == []
  expect Log.lines == [`straw: can't save "nowhere/mine.save": no such file or folder`]
}

// Makes folders, saves and links that may and may not be written.
fn furnish_disk(game: Game) {
  for name in ["old", "open/old", "open/locked", "locked/old"] {
    Fs.files[name] = save.encode(game)
  }

  file_details.make_symlink("open/new", "to-open")
  file_details.make_symlink("locked/old", "to-locked")
  file_details.make_symlink("nowhere/new", "to-nowhere")
  file_details.chmod("open/locked", 0o444)
  file_details.chmod("locked", 0o555)
}

// A path on that disk, and why a game can't be saved there.
const places: List<(Text, system.FsError?)> = [
  ("new", none),
  ("old", none),
  ("open/new", none),
  ("open/old", none),
  ("to-open", none),
  ("nowhere/new", :missing),
  ("open/no/such/new", :missing),
  ("to-nowhere", :denied),  // Stet won't follow such a link.
  ("locked/new", :denied),
  ("locked/old", :denied),
  ("to-locked", :denied),
  ("open/locked", :denied),
]

// Every name on the disk, with each file's identity and time of change.
fn listing() -> List<(Text, io.Stat?)> {
  io
    .walk(".", _ => true)
    .map(entry => (entry.name, if entry.stat.kind is :folder { none } else { some(entry.stat) }))
}

test "a game starts just where it can be saved, and starting leaves the disk as it was" {
  run_as_written()
  game = idle.after_one_season(7)
  furnish_disk(game)
  (name, problem) = each(places)
  Env.arguments = [name]
  before = (listing(), copy Fs.files)
  Stdin.after(1s, "\x03")
  code = main()
  expect (listing(), Fs.files) == before

  path = system.any_path(name)
  var slot = save.open(path).0
  expect (try_to_save(edit slot, path, game) is none) == (problem is none)
  if problem is some(reason) {
    expect code == 1 and Stdout.out.is_empty() and not Terminal.has_set_mode
    expect Log.lines == ["straw: can't save \"{name}\": {reason}"]
  } else {
    expect code == 130 and Log.lines == []
  }
}

test "in a folder that can't be written, --seed and a damaged save are refused first" {
  run_as_written()
  Fs.files["locked/list"] = copy "shopping list".bytes
  furnish_disk(idle.after_one_season(7))
  Env.arguments = ["locked/old", "--seed", "7"]
  expect main() == 2
  Env.arguments = ["locked/list"]
  expect main() == 1 and Log.lines.size == 2
  expect Log.lines[0].starts_with("straw: --seed is for a new game")
  expect Log.lines[1].starts_with("straw: can't load")
}

test "a new game that's quit at once leaves its folder empty" {
  run_as_written()
  Env.arguments = ["mine.save", "--seed", "7"]
  Stdin.after(1s, "\rqy")
  expect main() == 0 and io.list_names(".") == []
}

// Runs the program with these keys, and returns the last screen that a terminal would have shown.
fn terminal_after(keys: Str) -> List<List<tui.Run>> {
  Stdout.out = []
  Stdin.after(1s, keys)
  Stdin.after(5s, "\x03")
  expect main() == 130
  last_screen().runs()
}

fn is_legible(run: tui.Run) -> Bool {
  run.text.is_blank() or run.style.color is :usual or run.style.color != run.style.background
}

test "the dunes and the road can be seen on a terminal with 16 colors" {
  run_as_written()
  Env.vars["TERM"] = "xterm"
  Env.arguments = ["--seed", "1"]
  for row in terminal_after("\r") { expect row.filter(run => not is_legible(run)) == [] }
}

test "without color, the road that's out of sight is still dim" {
  run_as_written()
  Env.vars["NO_COLOR"] = "1"
  Env.arguments = ["--seed", "1"]
  road = terminal_after("\r")[12].filter(run => run.text.contains("──"))
  expect road.map(run => run.style.dim) == [false, true]
}

fn halt_style(keys: Str) -> tui.Style {
  var column = 0
  for run in terminal_after(keys)[12] {
    column += run.text.char_count()
    if column > 2 * 36 { return run.style }
  }

  panic("the road stops short of the halt")
}

const terminals: List<(Text, Text)> = [
  ("NO_COLOR", "1"),
  ("TERM", "xterm"),
  ("TERM", "xterm-256color"),
  ("COLORTERM", "truecolor"),
]

test "on any terminal, through a whole game, every mark shows and sight has an edge" {
  set_time_limit(120s)
  run_as_written()
  (name, value) = each(terminals)
  Env.vars[name] = value
  var game = Game.new(each(1, 2))
  for _ in 0..8 {
    player.play_season(edit game)
    Fs.files["straw.save"] = save.encode(game)
    for keys in ["", "?", "cdfdddzr"] {
      for row in terminal_after(keys) { expect row.filter(run => not is_legible(run)) == [] }
    }

    // From the well she can't see the halt, but between seasons she can.
    expect halt_style("c") != halt_style("")
  }
}

// The marks on the three rows of a grid that's just west of the well.
fn grid_after(keys: Str) -> List<Text> {
  terminal_after(keys)[11..14].map(row => copy row.map(run => run.text).join("").first_bytes(6))
}

test "on any terminal, straw's marks change as it starts to rot" {
  run_as_written()
  (name, value) = each(terminals)
  Env.vars[name] = value
  Env.arguments = ["--seed", "7"]
  keys = "\raa dd" + rest_through(5) + "."
  expect grid_after(keys) == ["++++##", "#+####", "#+#+#+"]
  expect grid_after(keys + ".") == ["xxxxXX", "XxXXXX", "XxXxXx"]
}
