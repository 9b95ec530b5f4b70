# Straw Against the Dune

This is a game for a full-screen terminal. You're a desert worker who has to keep the road open
between a well and a railway halt, while the dunes move with every turn. You carry straw out to hold
the sand, and plant seedlings in its shelter, until a corridor of shrubs can do the work for you.

## Running it

Build the game with the Stet toolchain, and start a new one in desert 7:

    stet build
    tmp/main mine.save --seed 7

A new game opens with two pages of help. Press Enter to close the help, `w` twice to walk north,
space to press a grid of straw, and `p` to plant a seedling in it. The top row then reads:

    Autumn, year 1, turn 5/160   Road open   Cart in 36   Green 0%

On the map, `@` is you, `##` is your straw and `()` is the well. The two rows below the map read:

    Water 94 (2 to the well)  Straw 5 (well 6, halt 4)  Seedlings 5  Flags 3
    Here: sand 0, wind 4, shelter 7. Seedling: stable for 1 of 40 turns.

To leave, press `q` and then `y`. Once you have saved this game, `tmp/main mine.save` carries on
from there. With no arguments, `tmp/main` carries on from straw.save, or starts a new game.

The game needs a UTF-8 terminal of at least 80 by 24, and looks best in full color. With fewer than
256 colors, the map is drawn without any.

## Playing

### The goal

A season has 160 turns. A cart tries the road every 40 turns, and sand three deep stops it. Four
seasons in a row without a cart lose the game. You win when a season ends with the road open and
shrubs along both of its sides, and you can play on after that. A finished corridor may silt up
after years without tending, but the win stands.

### The keys

| Key | What it does |
|-|-|
| arrows, `wasd` or `hjkl` | Walk. Climbing takes more water, and a steep face can't be climbed |
| space | Press a bundle of straw into a grid of three squares by three |
| `p` | Plant a seedling on a sheltered square |
| `e` | Dig, and throw one unit of sand onto the next square downwind |
| `f` | Set a flag, which keeps the ground around it in sight until it's buried or falls |
| `r` | Take a step toward the nearest water, by the dunes as you last saw them |
| `x` | Look over the map, plan a trip, and walk it with Enter |
| `.` and `z` | Wait for a turn, or rest until the wind changes |
| `?` and `q` | Show the help, or quit |

### Straw and shrubs

A good start is a line of grids two rows north of the road, with a seedling in the middle of each.
Seedlings and flags are at the well. Straw is at the well and the halt, and the wind uncovers
bundles that earlier crews lost. Straw gets buried and rots, and in its last season it shows as
`XX`, `Xx` or `xx`. But shrubs climb with the sand and seed the straw around them.

### Water

You can fill up at the well, or at the halt while it has any water. If your water runs out, the
carter takes you home, and your straw stays where you fell. Your map keeps the place as you last saw
it.

### Digging

Digging takes 2 water and a turn, on the road or off it, and may be just enough to let a cart by. It
needs a wind that beats the square's shelter, and sand less than 9 deep where the unit lands. Mind
your seedlings, since one on either square has to start its count again.

### Looking and trips

Looking is free. The walking keys move the cursor by one square, and their capitals by five. Tab
jumps to the well, the halt, and then your flags, lost bundles and seedlings. Escape or `x` closes
the cursor. One line describes the square as you see or remember it. Another prices the trip there,
and on to the nearest water.

Enter walks there, for as long as you have more water than both parts take. A walk also stops for
found straw, a stuck cart, a rising sandstorm or the season's end. Between seasons you can look, but
not walk.

If a trip counts on the halt's water, its price warns you when a stuck cart could dry the halt first
and leave you short of the well. Enter still walks it. A price goes by the dunes as you last saw
them, so dunes that move can still strand you, with no warning.

### Saving

Between seasons, Enter saves and goes on, `q` saves and quits, and `c` goes on without saving. If
something else has changed the file, such as a second run, it isn't overwritten. Move it away, and
save again. If the save's folder is missing, or it or the save can't be written, the game says so
and doesn't start.

## What's proved

`stet prove` checks everything in this section. The proofs don't cover which key does what, or the
words and marks on the screen. They rely on the claims of Stet's own libraries, and on memory not
running out.

The three rules of SPEC.md hold for every turn of a game, on any ground:

- Every change in a square's depth is a whole grain that moved, and a grain enters or leaves the map
  only at its edge.
- No grain leaves a square, by hopping, slipping or digging, unless the wind there beats its
  shelter, as NOTES.md reckons the two. So straw with no new sand on it holds its ground in anything
  but a sandstorm, and a shrub holds it in any wind. Partly buried straw holds less.
- A seedling takes root on its 40th turn in a row in which no grain lands on its square or leaves
  it, blown or thrown, and no shrub appears in any other way. A seedling has to be planted in
  shelter, or come up on straw beside a grown shrub.

These hold for turns and actions:

- In each turn, even during a rescue, the wind blows once in that turn's weather, and then the straw
  and plants age once. Otherwise only pressing, planting and digging change the sand, straw or
  plants. None of those makes a shrub, and only digging moves sand. A new season leaves the ground
  as it was.
- The wind's force is always from 1 to 8, and only a sandstorm's is more than 6.
- A dig moves exactly one unit, from your square to the next one downwind or off the map, before
  that turn's wind blows.
- An action that's refused changes nothing in the game.
- Stepping, pressing, planting, digging and setting a flag are refused just when a rule forbids
  them, and for a true reason, taking the game's word for whether a flag is standing.
- During a season you can always wait, every action takes at least a turn, and none runs past the
  season's end.
- No action, rest or walk with Enter hangs. Carrying out a single action never crashes, unless a
  count passes 2^56.
- You win just when a season ends with the road open and lined with shrubs. You lose just when a
  fourth season in a row ends with the game's count of carts at 0, and never after a win or with the
  road open.

These hold for looking and trips:

- A walk with Enter changes the game only by one ordinary step after another.
- You never run out of water during such a walk. But it can stop where you have too little to get
  home, as when the dunes move or a stuck cart leaves the halt dry.
- A trip's price, and the description of any square but your own, depend only on your map, where you
  stand, what you carry, the turn, the weather, whether the halt has water and whether the square is
  in sight.

These hold for saving:

- A save reads back as the same game, and is refused if any one of its bytes has changed. A save
  from before there were checksums may load even if it's damaged.
- The program writes a file only by replacing it whole, in one step.
- To find out at the start whether it can save, the game begins a save, and always calls it off
  before there's anything to write.

## What's only tested

`stet test --scripts` tries everything in this section on examples or generated games, and none of
it is proved.

The desert:

- Dunes move, by how often grains hop, where they land and how fast new sand comes.
- Each season has its usual directions and strengths of wind.
- Straw rots or blows away, plants grow and die, and sand acts on flags, footprints and lost
  bundles, as NOTES.md says. That includes whether a flag counts as standing.
- The same steps and work leave the same sand, straw, plants and carts as in earlier releases.

Your work:

- Actions cost what they should, and you load up at the well and the halt.
- The cart brings its water and straw, and is counted just when it gets through.
- The game finds the nearest water and the cheapest way to it, and refuses `r` for a true reason.
- A walk with Enter takes the right steps, and stops where it should.
- Descriptions and prices are right. While the dunes stand still, a trip whose price has no warning
  gets you to water.

What you see:

- You see as far as you should. Your map keeps what you did with your last water, and learns nothing
  that you haven't seen or been told.
- Looking costs nothing, and the trail and Tab give nothing away.
- Each key does its job, and the screen shows what it should. You're told the right news after a
  key, and none is cut off at 80 by 24.
- The cursor shows on every terminal, and rotting straw has marks of its own on each.
- A trail hides only sand, footprints and open road, and a flag or lost bundles never hide a blocked
  road.

Saving and crashes:

- A save with more than one damaged byte is refused, and a save from the first release loads.
- The save file survives a full or failing disk, a power cut and two runs at once.
- The game judges rightly at the start whether it can save, and starting leaves every file as it
  was.
- Nothing crashes outside a single action, such as in drawing the screen or in saving.

Fairness:

- A simple player that knows only what she has seen wins 46 fixed deserts within two years, and
  doing nothing loses 14 within three. In generated deserts, the player has to win within three
  years, and doing nothing has to lose within fifteen. These are limits of the tests, and not rules
  of the game. In a single run over deserts 0 to 19,999, the slowest win took 8 seasons and the
  slowest loss 20. The slowest loss that's known is desert 56484's, which takes 32.

## Changing it

NOTES.md has the rules that must always hold, and the finer rules of play. AGENTS.md says where the
code and its tests are.
