# Straw Against the Dune

A game for a full-screen terminal. Carry straw out into moving dunes, and keep the road open between
a well and a railway halt, until a corridor of shrubs can do it for you.

    stet build
    tmp/main                      # carries on from straw.save, or starts a new game
    tmp/main mine.save --seed 7   # a new game in desert 7, saved in a file of its own

It needs a UTF-8 terminal of at least 80 by 24, and looks best in full color. With fewer than 256
colors, the map is drawn without any. A new game opens with two pages of help. If the save's
folder is missing, or it or the save can't be written, the game says so and doesn't start.

## Playing

| Key | What it does |
|-|-|
| arrows, `wasd` or `hjkl` | Walk. Climbing takes more water, and a steep face can't be climbed |
| space | Press a bundle of straw into a grid of three squares by three |
| `p` | Plant a seedling on a sheltered square |
| `e` | Dig, and throw one unit of sand onto the next square downwind |
| `f` | Set a flag, which keeps the ground around it in sight until it's buried or falls |
| `r` | Take a step toward the nearest water, by the dunes as you last saw them |
| `x` | Look over the map, plan a trip, and walk it with Enter |
| `.` and `z` | Wait for a turn, or rest until the wind changes |
| `?` and `q` | Show the help, or quit |

The sand moves with every turn. A cart tries the road every 40 turns, and sand three deep stops it.
Four seasons in a row without a cart lose the game. You win when a season ends with the road open
and shrubs along both of its sides, and you can play on after that. A finished corridor may silt up
after years without tending, but the win stands.

Digging takes 2 water and a turn, on the road or off it, and may be just enough to let a cart by. It
needs a wind that beats the square's shelter, and less than 9 deep where the sand lands. Mind your
seedlings, since one on either square has to start its count again.

Water, seedlings and flags are at the well. Straw is at the well and the halt, and the wind uncovers
bundles that earlier crews lost. Straw gets buried and rots, and in its last season it shows as
`XX`, `Xx` or `xx`. But shrubs climb with the sand and seed the straw around them. A good start is a
line of grids two rows north of the road, with a seedling in the middle of each.

If your water runs out, the carter takes you home, and your straw stays where you fell. Your map
keeps the place as you last saw it.

Looking is free. The walking keys move the cursor by one square, and their capitals by five. Tab
jumps to the well, the halt, and then your flags, lost bundles and seedlings. Escape or `x` closes
it. One line describes the square as you see or remember it. Another prices the trip there, and on
to the nearest water, which is the well, or the halt while it has any. Enter walks there, for as
long as you have more water than both parts take. A walk also stops for found straw, a stuck cart, a
rising sandstorm or the season's end. Between seasons you can look, but not walk.

If a trip counts on the halt's water, its price warns you when a stuck cart could dry the halt first
and leave you short of the well. Enter still walks it. A price goes by the dunes as you last saw
them, so dunes that move can still strand you, with no warning.

A season has 160 turns. Between seasons, Enter saves and goes on, `q` saves and quits, and `c` goes
on without saving. If something else has changed the file, such as a second run, it isn't
overwritten. Move it away, and save again.

## What's proved

The spec's three rules hold for every turn of a game, on any ground:

- Every change in a square's depth is a whole grain that moved, and a grain enters or leaves the map
  only at its edge.
- No grain leaves a square, by hopping, slipping or digging, unless the wind there beats its
  shelter, as NOTES.md reckons the two. So straw with no new sand on it holds its ground in anything
  but a sandstorm, and a shrub holds it in any wind. Partly buried straw holds less.
- A seedling takes root on its 40th turn in a row in which no grain lands on its square or leaves
  it, blown or thrown, and no shrub appears in any other way. A seedling has to be planted in
  shelter, or come up on straw beside a grown shrub.

These are proved too:

- The wind blows once for each turn, in that turn's weather, even during a rescue. Otherwise only
  pressing, planting and digging change the sand, straw or plants. None of those makes a shrub, and
  only digging moves sand. A new season leaves the ground as it was.
- A dig moves exactly one unit, from your square to the next one downwind or off the map, before
  that turn's wind blows.
- An action that's refused changes nothing in the game.
- Stepping, pressing, planting, digging and setting a flag are refused just when a rule forbids
  them, and for a true reason. Whether a flag counts as standing is only tested, and so are the
  reasons for refusing `r`.
- During a season you can always wait, every action takes at least a turn, and none runs past the
  season's end.
- No action, rest or walk with Enter hangs. Carrying out a single action never crashes, unless a
  count passes 2^56. That the rest never crashes, such as the screen or saving, is only tested.
- A walk with Enter changes the game only by one ordinary step after another. Which steps it takes,
  and where it stops, are only tested.
- You never run out of water during such a walk. But it can stop where you have too little to get
  home, as when the dunes move or a stuck cart leaves the halt dry.
- A trip's price, and the description of any square but your own, depend only on what you know: the
  map as you last saw it, where you stand, what you carry, the turn, the weather, whether the halt
  has water and whether the square is in sight. It's only tested that your map learns nothing that
  you haven't seen, that the trail and Tab give nothing away, and that looking costs nothing.
- You win just when a season ends with the road open and lined with shrubs. You lose just when a
  fourth season in a row ends with no cart counted, and never after a win or with the road open.
  That a cart is counted just when it gets through is only tested.
- A save reads back as the same game, and is refused if any one of its bytes has changed. A save
  from before there were checksums may load even if it's damaged.
- The program writes a file only by replacing it whole, in one step. That this survives a failing
  disk is only tested.
- To find out at the start whether it can save, the game begins a save, and always calls it off
  before there's anything to write. That it judges rightly, and that starting leaves every file as
  it was, are only tested.

The proofs don't cover which key does what, or the words and marks on the screen. They rely on the
claims of Stet's own libraries, and on memory not running out.

## What's only tested

- How often grains hop, where they land and how fast new sand comes, so that dunes move at all.
- Each season's weather, apart from the limits on its force.
- How straw rots or blows away, how plants grow and die, and what sand does to flags, footprints and
  lost bundles.
- What an action costs.
- That the same steps and work leave the same sand, straw, plants and carts as in earlier releases.
- Supplies, sight, the cart, that the way home is the cheapest, the screen and the keys.
- Which water is nearest, that descriptions and prices are right, and what you're told after a key.
- That while the dunes stand still, a trip whose price has no warning gets you to water.
- That your map keeps what you did with your last water, and that no news is cut off at 80 by 24.
- That the cursor shows on every terminal, and what a trail hides.
- That a flag or lost bundles never hide a blocked road.
- That rotting straw has marks of its own on every terminal.
- Damage to more than one byte of a save, and loading a save from the first release.
- Writing the save file, on a full or failing disk, through a power cut and with two runs at once.
- That the game is fair. A simple player that knows only what she has seen wins 46 fixed deserts
  within two years, and doing nothing loses 14 within three. In generated deserts, the player has to
  win within three years, and doing nothing has to lose within fifteen. These are limits of the
  tests, and not rules of the game. In a single run over deserts 0 to 19,999, the slowest win took 8
  seasons and the slowest loss 20. The slowest loss that's known is desert 56484's, which takes 32.
