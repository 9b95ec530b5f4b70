import ./player
import ./screens {
  cursor_by, cursor_on, expect_all, frame_after, idle_season, render, rest_and_walk, rest_through,
  restful_season, screen_from_launch, screen_past_help, to_the_halt,
}

// --- The layout ---

test "a window that's too small says so" {
  expect screen_from_launch(Game.new(1), "\r", each((79, 24), (80, 23)))
    .contains("needs a window of 80 by 24")
}

test "waiting passes a turn, and the dunes move" {
  expect screen_past_help(1, "..").contains("Autumn, year 1, turn 3/160")
  expect screen_past_help(1, ".".repeat(20)).lines()[2..20]
    != screen_past_help(1, "").lines()[2..20]
}

test "the cart is counted down, and reported" {
  expect screen_past_help(1, ".".repeat(39)).contains("Road open   Cart in 1   Green 0%")
  expect screen_past_help(1, ".".repeat(40)).contains("The cart got through.")
}

test "the second row has the wind, and the one that's coming" {
  expect screen_past_help(7, "").lines()[1]
    == "Wind 3 from the north-east. In 20 turns, a fresh wind from the north-east."
  expect screen_past_help(7, rest_through(2) + "zzzz").lines()[1]
    == "Wind 3 from the north. In 20 turns, a sandstorm from the north-east."
}

test "her water turns from cyan to red once she has only 12 to spare" {
  (waits, text, color) = each(
    (79, "Water 17 (4 to the well)", tui.Color.cyan),
    (80, "Water 16 (4 to the well)", tui.Color.red),
  )
  var app = App.new(Game.new(7))
  frame = frame_after(edit app, "\rdddd" + ".".repeat(waits))
  expect frame.runs()[20][0] == tui.Run { text, style: Style { color } }
}

test "the hints fit, and name the keys for looking" {
  (keys, named) = each(
    ("", "x look"),
    ("x", "enter walk there"),
    (restful_season, "x look"),
    (restful_season + "x", "esc or x close"),
  )
  hints = screen_past_help(7, keys).lines()[23]
  expect hints.contains(named) and not hints.contains("…")
}

// --- The keys at work ---

test "each set of keys walks the same way" {
  expect screen_past_help(1, "wdsaa")
    == screen_past_help(1, each("kljhh", "\x1b[A\x1b[C\x1b[B\x1b[D\x1b[D"))
  expect screen_past_help(1, "ww").contains("Water 98")
}

test "a refusal is explained, until the next step" {
  expect screen_past_help(1, "aaaa").contains("only more desert")
  expect not screen_past_help(1, "aaaad").contains("only more desert")
}

test "space presses a grid around her" {
  screen = screen_past_help(1, "ww ")
  expect screen.contains("##@ ##") and screen.contains("Straw 5") and screen.contains("shelter 7")
}

test "p plants a seedling, which shows how long it has been stable" {
  expect screen_past_help(1, "ww p..").contains("stable for 3 of 40 turns")
  expect screen_past_help(1, "ww pd").contains("##v @\n")
}

test "planting on the road, between fresh straw, is refused because of the road" {
  (keys, reason) = each(
    ("dd p", "Nothing can be planted on the road."),
    ("dd p ", "The straw here is still good."),
  )
  screen = screen_past_help(7, keys)
  for text in [reason, "turn 4/160", "Water 96", "Straw 5", "Seedlings 6"] {
    expect screen.contains(text)
  }
}

test "pressing on the road, between six shrubs, is refused because of the shrubs" {
  screen = screen_past_help(1, "dd wpdpaapsspdpdpwaaa{"z".repeat(20)}cdd ")
  expect screen.contains("turn 3/160") and screen.contains("Shrubs already hold this ground.")
}

test "f sets a flag" {
  expect screen_past_help(1, "wfd").contains("|>@")
    and screen_past_help(1, "wfd").contains("Flags 2")
}

// --- Resting and heading home ---

test "z rests until the wind changes, but leaves her enough water to get home" {
  expect screen_past_help(1, "..z").contains("turn 21/160")
  expect screen_past_help(1, "ddddzzzzz").contains("Water 16 (4 to the well)")
}

test "a shrub that takes root doesn't end a rest" {
  expect screen_past_help(1, "ww p" + ".".repeat(39)).contains("A shrub has taken root.")
  expect screen_past_help(1, "ww pzzz").contains("turn 61/160")
}

test "a rest puts away the trail home, as a wait does" {
  expect screen_past_help(7, "ddddrz") == screen_past_help(7, "ddddr" + ".".repeat(15))
}

test "beside a halt with water, that's where r leads" {
  at_halt = "d".repeat(33)
  expect screen_past_help(7, at_halt + "r").contains(each("You're at the halt.", "turn 34/160"))
  expect screen_past_help(7, at_halt + "a").contains("Water 99 (1 to the halt)")
  expect screen_past_help(7, at_halt + "ar") == screen_past_help(7, at_halt + "ad")
}

test "near the halt, a rest and the warning's trail go by the water there" {
  screen = screen_past_help(7, "d".repeat(30) + "zzzz")
  expect screen.contains("Water 15 (3 to the halt)") and screen.contains("──@ o o ╥╥")
}

// --- Digging ---

const onto_a_dune = cursor_by(3, 6) + "\r"

test "there's nothing to dig at the well" {
  expect_all(screen_past_help(7, "e"), ["There's no sand here to dig.", "turn 1/160", "Water 100"])
}

test "a dig lets the season's last cart through, and between seasons e does nothing" {
  keys = rest_and_walk(3, 7, 13, 0) + "......"
  expect_all(screen_past_help(72, keys), [
    "turn 160/160",
    "Road blocked",
    "Here: sand 3",
    "Wind 1 from the south.",
  ])
  report = screen_past_help(72, keys + "e")
  expect_all(report, ["Road open", "The cart got through.", "2 of 4 carts got through."])
  expect screen_past_help(72, keys + "ex").contains("13E 0N: sand 2")
  expect screen_past_help(72, keys + "exw").contains("13E 1N: sand 4")
  expect screen_past_help(72, keys + "ee") == report
  expect screen_past_help(72, keys + ".").contains("Cart stuck 13 squares from the well!")
}

test "a wind from the south-west carries her sand north-east" {
  keys = rest_and_walk(3, 2, 2, -1) + "...."
  expect_all(screen_past_help(188, keys), [
    "turn 48/160",
    "Water 93",
    "Here: sand 1",
    "Wind 1 from the south-west.",
  ])
  expect screen_past_help(188, keys + "xdw").contains("3E 0N: sand 1")
  dug = screen_past_help(188, keys + "e")
  expect_all(dug, ["turn 49/160", "Water 91", "Here: sand 0"])
  expect dug.lines()[22].is_blank()
  expect screen_past_help(188, keys + "exdw").contains("3E 0N: sand 2")
  expect screen_past_help(188, keys + "ee").contains("There's no sand here to dig.")
}

test "on the top row, a wind from the south carries her sand off the map" {
  keys = rest_and_walk(3, 6, 2, 10) + "."
  expect_all(screen_past_help(72, keys), [
    "turn 134/160",
    "Water 84",
    "Here: sand 3",
    "Wind 1 from the south.",
  ])
  expect_all(screen_past_help(72, keys + "e"), ["turn 135/160", "Water 82", "Here: sand 2"])
  for (step, line) in [("a", "1E 10N: sand 2"), ("d", "3E 10N: sand 4"), ("s", "2E 9N: sand 2")] {
    expect screen_past_help(72, "{keys}ex{step}").contains(line)
  }
}

test "she can't throw sand onto a square that's 9 deep" {
  keys = rest_and_walk(2, 6, 8, 5) + ".".repeat(18)
  expect_all(screen_past_help(188, keys + "xas"), [
    "turn 152/160", "north-east. In", "7E 4N: sand 9",
  ])
  expect_all(screen_past_help(188, keys + "e"), [
    "The sand downwind is piled too high.",
    "turn 152/160",
    "Water 61",
    "Here: sand 5",
  ])
}

test "e does nothing while the cursor is open, or while she's asked about quitting" {
  expect_all(screen_past_help(7, onto_a_dune + "xe"), ["turn 10/160", "Water 87", "3E 6N: sand 4"])
  expect screen_past_help(7, onto_a_dune + "xe") == screen_past_help(7, onto_a_dune + "x")
  expect screen_past_help(7, onto_a_dune + "qen") == screen_past_help(7, onto_a_dune)
}

test "a dig can take her last water" {
  keys = onto_a_dune + "xex" + ".".repeat(85)
  expect_all(screen_past_help(7, keys), ["turn 95/160", "Water 2 "])
  expect_all(screen_past_help(7, keys + "e"), [
    "Out of water! The carter took you home.",
    "turn 116/160",
  ])
  expect cursor_on(screen_past_help(7, keys + "ex")) == (0, 0)
}

test "she can't dig the sand that her straw holds" {
  expect_all(screen_past_help(7, onto_a_dune + " e"), [
    "too sheltered to dig.",
    "turn 11/160",
    "Water 85",
  ])
}

// --- Between seasons ---

test "a season ends with a report, and Enter begins the next" {
  report = screen_past_help(1, idle_season + "...")
  expect report.contains("Before Winter, year 1") and report.contains("of 4 carts got through")
  expect screen_past_help(1, idle_season + "\r").contains("Winter, year 1, turn 1/160")
}

test "a season's report has the outlook, the carts and the verdict, and then the train comes" {
  expect_all(screen_past_help(7, restful_season), [
    "Outlook: Strong winds from the north and north-west.",
    "Desert 7: 4 of 4 carts got through. 0 shrubs stand rooted.",
    "The railway is content.",
  ])
  expect_all(screen_past_help(7, rest_through(1)), [
    "The train has left 4 bundles of straw at the halt.",
    "Straw 6 (well 10, halt 8)",
  ])
}

test "a season's report counts the shrubs that have rooted" {
  expect screen_past_help(7, "ww pss" + restful_season).lines()[20]
    == "Desert 7: 4 of 4 carts got through. 1 shrub stands rooted."
}

test "the railway counts down the seasons without a cart, and then closes the halt" {
  (season, verdict) = each(
    (3, "The railway will close the halt unless a cart comes within 3 seasons."),
    (5, "The railway will close the halt unless a cart comes within 1 season."),
    (6, "A year without water. The railway has closed the halt."),
  )
  expect screen_past_help(7, rest_through(season - 1) + restful_season).lines()[21] == verdict
}

test "after a loss, n starts in another desert" {
  lost = (idle_season + "\r").repeat(8)
  expect screen_past_help(1, lost).contains("The railway has closed the halt.")
  expect screen_past_help(1, lost + "n").contains("Autumn, year 1, turn 1/160")
  expect screen_past_help(1, lost + "n" + idle_season).contains("Desert 2:")
}

// --- Quitting ---

test "quitting in the middle of a season asks first, and no turn passes meanwhile" {
  expect screen_past_help(1, "q..").contains("work would be lost")
  expect screen_past_help(1, "q..n") == screen_past_help(1, "")
}

test "Escape closes the question about quitting, and costs nothing" {
  expect screen_past_help(7, "ddq").contains("Quit?")
    and screen_past_help(7, "ddq\x1b") == screen_past_help(7, "dd")
  expect_all(screen_past_help(7, "ddq\x1b"), ["turn 3/160", "Water 98"])
}

test "quitting warns of the earlier seasons that weren't saved" {
  expect screen_past_help(1, (idle_season + "c").repeat(3) + "q").contains("3 earlier seasons")
}

// The ways to go on from the end of a season.
table Parting   | keys: Str | has_room: Bool {
  saves         | "\r"      | true
  skips         | "c"       | true
  fails_to_save | "\rc"     | false
}

test "however each season ended, quitting names just the ones that the file lacks" {
  var first = Game.new(1)
  is_loaded = each(false, true)
  if is_loaded { player.play_season(edit first) }
  var app = App.new(first), session = ui.Session.new((80, 24)), turn_in_file = first.turn
  if not is_loaded { session.send_keys("\r") }
  for parting in [each(Parting.all), each(Parting.all), each(Parting.all)] {
    session.send_keys(restful_season + parting.keys + "q")
    frame = render(edit app, edit session, game => {
      if not parting.has_room { return "no room" }
      turn_in_file = game.turn
      none
    })

    missing = (app.game.turn - turn_in_file) / 160
    expect frame.text().contains("work would be lost")
    expect frame.text().contains("earlier season") == (missing > 0)
    if missing > 0 { expect frame.text().contains(" {missing} earlier season") }
    session.send_keys("n")
  }
}

// --- Whole games ---

test "the example in README.md runs as shown" {
  rows = screen_past_help(7, "ww p").lines()
  expect rows[0] == "Autumn, year 1, turn 5/160   Road open   Cart in 36   Green 0%"
  expect rows[20..22] == [
    "Water 94 (2 to the well)  Straw 5 (well 6, halt 4)  Seedlings 5  Flags 3",
    "Here: sand 0, wind 4, shelter 7. Seedling: stable for 1 of 40 turns.",
  ]
}

// This goes on past the win, until the first straw has rotted.
test "every season of a whole game can be drawn, and the win is announced" {
  var game = Game.new(each(1, 2))
  for _ in 0..7 {
    player.play_season(edit game)
    report = screen_from_launch(game, "")
    expect report.contains("You won!") == (game.logbook.won_after is not none)
    at_work = screen_from_launch(game, "\rddddz")
    expect at_work.contains("turn 21/160") and not (report + at_work).contains("…")
  }

  expect screen_from_launch(game, "").contains("You won!")
    and screen_from_launch(game, "").contains("♣♣")
}

// A panic in the view would only undo the key, so a player might never report one.
test "no run of keys breaks the screen" (choices: [u8; 40]) {
  var app = App.new(Game.new(2)), session = ui.Session.new((80, 24))
  for choice in choices {
    frame = render(edit app, edit session, _ => "no room")
    expect not frame.text().contains("…")
    events = session.active_events()
    session.send_event(events[choice % events.size])
  }
}
