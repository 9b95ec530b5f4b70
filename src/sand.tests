import ./fixtures { level_sand }

test "a grain enters, crosses and leaves" {
  var sand = level_sand(0)
  journey = [Move.entering(5), Move.between(5, 6), Move.leaving(6)]
  expect sand.carry(journey[..2]) == journey[..2]
  expect sand.depth(6) == 1 and sand.depths.sum() == 1
  expect sand.carry(journey[2..]) == journey[2..] and sand == level_sand(0)
}

test "an empty square gives nothing" {
  var sand = level_sand(0)
  expect sand.carry([Move.between(50, 51), Move.leaving(0)]).is_empty() and sand == level_sand(0)
}

test "a full square takes nothing, and the grain isn't lost" {
  var sand = level_sand(max_depth)
  expect sand.carry([Move.between(50, 51), Move.entering(0)]).is_empty()
  expect sand == level_sand(max_depth)
}

test "of two grains that want the last place on a square, the first gets it" {
  var sand = level_sand(max_depth - 1)
  expect sand.carry([Move.between(50, 51), Move.between(52, 51)]) == [Move.between(50, 51)]
}
