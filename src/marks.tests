fn level(depth: Depth) -> Sand { Sand.new(List.filled(grid.area, depth)) }

test "one grain wipes out footprints" {
  var marks = Marks.new()
  for spot in [50, 51, 52] { marks.tread(level(2), spot) }
  marks.tread(level(0), 53)
  marks.wear(level(2), [Move.between(50, 51)])
  expect [50, 51, 52, 53].map(spot => marks.showing(level(2), spot))
    == [none, none, :footprints, none]
}

test "a buried flag comes out again, but one that's undermined has gone" {
  var marks = Marks.new()
  marks.set_flag(level(3), 50)
  for (depth, shows) in [(4, true), (5, false), (2, true), (1, false), (3, false)] {
    marks.wear(level(depth), [Move.between(50, 51)])
    expect marks.has_flag(level(depth), 50) == shows
  }
}
