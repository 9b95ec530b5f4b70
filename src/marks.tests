import ./fixtures { level_sand }

test "one grain wipes out footprints" {
  var marks = Marks.new()
  for spot in [50, 51, 52] { marks.tread(level_sand(2), spot) }
  marks.tread(level_sand(0), 53)
  marks.wear(level_sand(2), [Move.between(50, 51)])
  expect [50, 51, 52, 53].map(spot => marks.showing(level_sand(2), spot))
    == [none, none, :footprints, none]
}

test "a buried flag comes out again, but one that's undermined has gone" {
  var marks = Marks.new()
  marks.set_flag(level_sand(3), 50)
  for (depth, shows) in [(4, true), (5, false), (2, true), (1, false), (3, false)] {
    marks.wear(level_sand(depth), [Move.between(50, 51)])
    expect marks.has_flag(level_sand(depth), 50) == shows
  }
}
