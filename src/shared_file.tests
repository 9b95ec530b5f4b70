// These tests run the real main on a simulated machine, where others can change its file.
import extra/tui
import server/scenarios { HostProcess }
import ./main as program
import ./save
import ./screens { restful_season }

const file_changed = "Not saved: something else has changed the file. Move it away and try again."
const other_game: [u8] = embed "golden/desert-7.bytes"

// Types the keys into a running game, and waits for its screen to show the text.
fn press(run: HostProcess, keys: Str, expected: Str) {
  run.type_text(keys)
  expect scenarios.becomes_true(5s, () => {
    var pane = tui.Pane.new(80, 24, 0)
    _ = pane.push(run.terminal_output().bytes)
    pane.frame(0).text().contains(expected)
  })
}

fn desert_in(name: Str) -> u32? { save.decode(try scenarios.read_file_bytes(name))?.seed }

test "the second run to save is told how to rescue its game, and that works" with scenarios {
  scenarios.run(program.main, autostart: false, () => {
    first = scenarios.start_command("g --seed 7", has_terminal: true)
    second = scenarios.start_command("g --seed 8", has_terminal: true)
    for run in [first, second] { press(run, "\r" + restful_season, "Before Winter") }
    press(first, "\r", "Winter, year 1, turn 1/160")
    press(second, "\r", file_changed)
    expect desert_in("g") == 7

    scenarios.write_file("h", scenarios.read_file_bytes("g") else panic("g is gone"))
    scenarios.remove_file("g")
    press(second, "\r", "Winter, year 1, turn 1/160")
    expect desert_in("g") == 8 and desert_in("h") == 7
  })
}

test "whatever is written to the file, it's kept, and doing as she's told saves her game"
    with scenarios {
  other: List<u8> = match each(0..4) {
    0 => []
    1 => copy "shopping list".bytes
    2 => copy other_game
    else => List.filled((16 << 20) + 1, u8(7))
  }

  (has_saved, saving_key) = (each(false, true), each("\r", "q"))
  scenarios.run(program.main, autostart: false, () => {
    run = scenarios.start_command("g --seed 8", has_terminal: true)
    press(run, "\r" + restful_season, "Before Winter")
    if has_saved { press(run, "\r" + restful_season, "Before Spring") }
    scenarios.write_file("g", other)
    press(run, saving_key, file_changed)
    expect scenarios.read_file_bytes("g") == other

    scenarios.remove_file("g")
    run.type_text(saving_key)
    expect scenarios.becomes_true(5s, () => desert_in("g") == 8)
  })
}
