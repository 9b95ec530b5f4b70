// straw [FILE] [--seed N]
//
// Straw Against the Dune, a game for a full-screen terminal.
import cli
import io
import screen_io { ScreenIo }
import terminal
import extra/term_ui as ui
import ./app { App }
import ./game { Game }
import ./save { Slot }
import ./view

// Keep a desert road open with straw and shrubs. The game is saved in FILE, or else in straw.save,
// and carries on from that file if it's there.
data Options {
  file: cli.File?,
  seed: u32?,  // the desert for a new game, which is otherwise a random one
}

Options is cli.Cli { file as "FILE", seed as "--seed N" }

// How long the program has to finish after a signal such as SIGTERM.
const time_to_stop = 5s

// Nothing else can spoil a save.
claim never uses files except [files.read, save.check_writable, Slot.store]

type State { app: App, slot: Slot }

// Returns why the game couldn't be saved, or none if it was.
fn try_to_save(edit slot: Slot, path: Path, game: Game) -> Text? {
  slot.store(path, game) catch e {
    return match e {
      save.Problem(problem) => "{problem.message}"
      // The path goes last, since a long one is cut off at the screen's edge.
      io.Error(error) => "{error.reason} ({error.path})"
    }
  }

  none
}

// Takes over the terminal, runs the view until it ends, and then puts the terminal back.
fn run_on_screen(edit state: State, path: Path) -> ui.Ending {
  palette = terminal.palette(:output)
  options = ui.Options { uses_mouse: false, uses_alt: false, palette }
  (ending, received) = terminal.full_screen(time_to_stop, screen => with ScreenIo = screen.io() {
    ui.run(edit state, options, (edit draft, edit provider) => with ui.View = edit provider {
      view.show(edit draft.app, palette, game => try_to_save(edit draft.slot, path, game))
    })
  })

  // If a signal stopped the program, it exits by that signal once main has returned.
  if received is some(signal) { Signals.exit_with_signal(signal) }
  ending
}

pub fn main() -> u8 {
  options = cli.read<Options>("straw") catch e { return cli.report(e) }
  path: Path = if options.file is some(file) { file.path() } else { "straw.save" }
  (slot, saved) = save.open(path) catch e {
    return match e {
      save.Problem(problem) => io.report(1, "straw: can't load {path.display()}: {problem.message}")
      io.Error(error) => io.report(1, "straw: can't load {error}")
    }
  }

  if saved is not none and options.seed is not none {
    return io.report(2, "straw: --seed is for a new game, so name a FILE that isn't there yet")
  }

  save.check_writable(path) catch e { return io.report(1, "straw: can't save {e}") }

  game = saved else Game.new(options.seed else u32(Random.below(1_000_000)))
  var state = State { app: App.new(game), slot }
  ending = run_on_screen(edit state, path) catch e {
    return io.report(1, "straw: can't use the terminal: {e}")
  }

  match ending {
    :quit => 0
    :interrupted => 130  // as a shell reports Ctrl-C
  }
}
