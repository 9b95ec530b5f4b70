// These tests run the real main on a simulated machine, where others can change its file.
import extra/tui
import server/scenarios { HostProcess }
import ./main as program
import ./save

const file_changed = "Not saved: something else has changed the file. Move it away and try again."

// Types the keys into a running game, and waits for its screen to show the text.
fn press(run: HostProcess, keys: Str, expected: Str) {
  run.type_text(keys)
  expect scenarios.becomes_true(5s, () => {
    var pane = tui.Pane.new(80, 24, 0)
    _ = pane.push(run.terminal_output().bytes)
    pane.frame(0).text().contains(expected)
  })
}

fn desert_in(name: Str) -> u32? { save.decode(try scenarios.read_file_bytes(name))?.seed }

test "the second run to save is told how to rescue its game, and that works" with scenarios {
  scenarios.run(program.main, autostart: false, () => {
    first = scenarios.start_command("g --seed 7", has_terminal: true)
    second = scenarios.start_command("g --seed 8", has_terminal: true)
    for run in [first, second] { press(run, "\r" + "z".repeat(8), "Before Winter") }
    press(first, "\r", "Winter, year 1, turn 1/160")
    press(second, "\r", file_changed)
    expect desert_in("g") == 7

    scenarios.write_file("h", scenarios.read_file_bytes("g") else panic("g is gone"))
    scenarios.remove_file("g")
    press(second, "\r", "Winter, year 1, turn 1/160")
    expect desert_in("g") == 8 and desert_in("h") == 7
  })
}
