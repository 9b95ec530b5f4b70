// Types into the built program, PROGRAM, on a terminal of its own, and checks what it draws.
//
// It plays a season, saves, and carries on in a second run. Whole screens are tested in src/.
import exec
import net
import settings
import tasks
import extra/tui

// Plays the program's output on `screen`, which is a terminal emulator, until that shows `text`.
fn wait_for(terminal: net.Conn, edit screen: tui.Pane, text: Str) {
  while not screen.frame(0).text().contains(text) {
    output = tasks.limit_waits(10s, () => terminal.next()) catch _ { none }
    _ = screen.push(output else panic("it didn't show {text}, but {screen.frame(0).text()}"))
  }
}

// Runs the program once. Each step is keys to type, and the text to wait for after them.
fn play(steps: [(Str, Str)], last_keys: Str) {
  program = settings.program("PROGRAM") else panic("PROGRAM isn't set")
  options = exec.Start {
    input: :terminal,
    output: :terminal,
    rows: 24,
    columns: 80,
    input_permit: exec.any_input(),
  }

  :started(child) = exec.start(program, options) else panic("it didn't start")
  terminal = Exec.stream(child, :input) else panic("it has no terminal")
  var screen = tui.Pane.new(80, 24, 0)
  for (keys, text) in steps {
    terminal.add(keys.bytes)
    wait_for(terminal, edit screen, text)
  }

  terminal.add(last_keys.bytes)

  // Read to the end, since it can't end while the terminal's buffer is full.
  while tasks.limit_waits(10s, () => terminal.next()) is not none {}
  if not exec.wait_for_end(child) is :exited(0) { panic("it didn't end cleanly") }
}

fn main() {
  play(
    [
      ("", "Press Enter to play."),
      ("\r", "turn 1/160"),
      ("e", "There's no sand here to dig."),
      ("ww ", "Straw 5"),
      ("x\t\t", "then 0 to the halt."),
      ("\r", "Water 100 (0 to the halt)"),
      ("xA", "28E 0N: sand"),
      ("\x1b", "Here: sand"),
      ("z".repeat(160), "Before Winter, year 1"),
    ],
    "q",
  )
  play([("", "Before Winter, year 1"), ("\r", "Winter, year 1, turn 1/160")], "qy")
}
