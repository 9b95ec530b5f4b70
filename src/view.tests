// A Session runs the view with no terminal.

// Returns the text on the screen after these keys are typed.
fn screen_after(keys: Str) -> Text {
  var game = Game.new(1), session = ui.Session.new((80, 24))
  session.send_keys(keys)
  frame = session.render((edit provider) => with ui.View = edit provider { show(edit game) })
  frame.text()
}

test "the road runs from the well to the halt" {
  expect screen_after("").contains("(){"──".repeat(32)}╥╥")
}

test "waiting passes a turn, and the dunes move" {
  expect screen_after("..").contains("Autumn, year 1, turn 3/160")
  expect screen_after(".".repeat(20)).lines()[2..20] != screen_after("").lines()[2..20]
}
