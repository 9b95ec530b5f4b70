# Straw Against the Dune

A game for a full-screen terminal. Carry straw out into moving dunes, and keep the road open between
a well and a railway halt, until a corridor of shrubs can do it for you.

    stet build
    tmp/main                      # carries on from straw.save, or starts a new game
    tmp/main mine.save --seed 7   # a new game in desert 7, saved in a file of its own

It needs a UTF-8 terminal of at least 80 by 24, and looks best in full color. A new game opens with
a page that explains the map.

## Playing

| Key | What it does |
|-|-|
| arrows, `wasd` or `hjkl` | Walk. Climbing takes more water, and a steep face can't be climbed |
| space | Press a bundle of straw into a grid of three squares by three |
| `p` | Plant a seedling on a sheltered square |
| `f` | Set a flag, which keeps the ground around it in sight until it's buried or falls |
| `r` | Take a step toward the well, by the dunes as you last saw them |
| `.` and `z` | Wait for a turn, or rest until the wind changes |
| `?` and `q` | Show the help, or quit |

The sand moves with every turn. A cart tries the road every 40 turns, and sand three deep stops it.
Four seasons in a row without a cart lose the game. You win when a season ends with the road open
and shrubs along both of its sides, and you can play on after that.

Water, seedlings and flags are at the well. Straw is at the well and the halt, and the wind uncovers
bundles that earlier crews lost. Straw gets buried and rots, but shrubs climb with the sand and seed
the straw around them. A good start is a line of grids two rows north of the road, with a seedling
in the middle of each.

A season has 160 turns. Between seasons, Enter saves and goes on, `q` saves and quits, and `c` goes
on without saving.

## What's proved

The first three are proved of each turn of the wind, for any ground and any weather. Pressing straw
and planting are proved to move no sand and to make no shrub.

- Every change in a square's depth is a whole grain that moved, and a grain enters or leaves the map
  only at its edge.
- No grain leaves a square, by hopping or slipping, unless the wind there beats its shelter. How
  much wind and shelter a square has is only tested, except that the road has no shelter, and that a
  shrub off the road never loses its sand.
- A seedling takes root on its 40th turn in a row in which no grain lands on its square or leaves
  it, and no shrub appears in any other way.
- An action that's refused changes nothing. During a season you can always wait, every action takes
  at least a turn, and none runs past the season's end.
- The bytes of a game that's saved between seasons read back as the same game.

## What's only tested

- How dunes move, and what they do to straw, flags, footprints and lost bundles.
- Water, supplies, sight, the way home, the cart, measuring the corridor, the screen and the keys.
- Writing the save file, on a full disk, through a power cut and with two runs at once.
- That the game is fair: in six deserts, a simple player wins within two years, and doing nothing
  loses within three.
