# Notes

## What must always hold
1. Sand moves in whole units, and none appears or vanishes except at the map's edge.
2. A square loses sand only when the wind there beats its shelter. A slip counts as losing sand,
   and so does a dig.
3. A shrub takes root only after its ground has stayed stable for the required turns, counted from
   planting. Stable means that no grain lands or leaves, blown or thrown, even if the two would
   cancel out.
4. A dig throws exactly one unit, from her square to the next one downwind, by the wind at the top
   of the screen. If that's off the map, the sand is gone.
5. A key that's refused costs her nothing: no turn, no water and no straw. The reason that she's
   given is true.
6. She's never stuck in the dunes. Whatever the sand does, the season comes to its end.
7. Good work can win the game, and doing nothing loses it, in every desert.
8. A walk begun with Enter always ends, never runs her out of water, and leaves the game just as the
   same steps by hand would.
9. Her chart keeps what she did with her last water, and learns nothing that she hasn't seen or been
   told. Looking over it costs nothing, and never reveals what has changed out of her sight.
10. On any terminal, rotting straw can be told from sound straw by its marks alone.
11. No news is cut off on a screen of 80 by 24.
12. A saved game comes back just as she left it, even from an earlier release, and a failed save
    never spoils the last one.
13. Starting the game never makes, changes or spoils a save, and leaves no other file behind.

## Other rules
These add to what SPEC.md and README.md say.

### Wind and sand
- The wind's force is from 1 to 8, and only a sandstorm's is more than 6. It changes every 20 turns,
  apart from gusts that add 1 in any turn. The same seed always gives the same weather.
- The wind is one more on sand that's 6 or deeper, and 1 in a dune's lee. A square is in a lee if
  the sand stands at least 2 higher one or two squares upwind, or at least 3 higher three squares
  upwind.
- The road has no lee and no shelter, so the wind can always get at a drift on it.
- Sand is at most 9 deep, and a grain that would land on a full square stays where it was.
- New sand comes over the north or the south edge, whichever is upwind, and three times as fast
  while the map holds fewer than 600 units, so the dunes never run out. It leaves by any edge.
- Sand that the wind can get at slips when it stands more than 2 above a neighbor.

### Digging
- She stays where she is, and a dig has no message of its own. Between seasons, `e` does nothing.
- It's refused with "There's no sand here to dig." on a bare square, then with "The sand downwind is
  piled too high." if that's 9 deep, and then with "The sand here is too sheltered to dig." unless
  the wind that "Here" shows is more than the shelter.
- The thrown unit is the first grain of its turn, and wipes out footprints on both squares. Plants,
  straw, flags and lost bundles go by the turn's last depth.

### Straw and shrubs
- Fresh straw gives a shelter of 7, which falls to 5, 3 and 0 as three units of sand bury it.
- Straw blows away if its sand falls by 2, and rots after six seasons.
- Nothing else uses the marks of rotting straw, which also turns gray where there's color. Out of
  sight, it's as old as when she last saw it. Whatever stands on a square, such as a plant or a
  flag, hides its straw's marks.
- A grid skips the road, the well, the halt, shrubs, and straw that's still good. If that leaves no
  square, the bundle isn't used. She's told "Shrubs already hold this ground." if every square off
  the road has a rooted shrub, with or without straw, and otherwise that the straw is still good.
- Planting on the road, the well or the halt gets "Nothing can be planted on the road."
- Having no straw or no seedlings is reported before any of those.
- A seedling dies if its sand gets 2 above or below where it was planted.
- A shrub's own shelter is 9. After 80 turns it gives the eight squares around it a shelter of 4,
  and seeds those that have straw showing. It dies if the sand rises faster than it can grow.
- A shrub lines three squares of road on its own side, from up to three rows away.

### The worker
- She carries 100 water, 6 bundles, 6 seedlings and 3 flags, and loads up by standing at the well or
  the halt.
- A step takes 1 water and 1 more for each unit climbed, and she can't climb more than 2. Pressing
  and planting take 2, and waiting or setting a flag takes 1.
- Home is the nearest water, which is the one that takes less to reach by her chart. The well wins
  ties. The water warning, its trail, `r` and a rest all go by it. At a halt with water, `r` is
  refused with "You're at the halt."
- A rest stops early if she finds straw, has 12 water or less to spare on the way home, or knows of
  no way home.
- After her water runs out, she wakes at the well 20 turns later, or at the season's end if that's
  sooner.
- Before the carter takes her, her chart takes in all that's in sight from where she fell, as that
  turn left it, with the dropped straw. In the turns that she loses, it learns only a cart's word of
  the road, which covers even the stretch that she fell on or beside.
- She sees 11 squares, or 6 in a strong wind and 2 in a sandstorm, and 3 around a standing flag.
  Between seasons she sees everything, and she starts the next at the well.
- A flag is hidden by 2 units of new sand, and falls if its sand drops by 2.

### The screen
- A road square that her chart has as blocked shows `><`, even under a flag or lost bundles. Tab
  stops there, and the flag keeps watch. Her own mark hides it, and the cursor makes it `>«`.
- The line at the top and the green marks on the road are always current, even out of her sight.
- A trail hides only sand, footprints and open road. Anything else keeps its marks, and is tinted
  where the map has color.
- The hints leave out `f`, to make room for `e`.

### Looking and trips
- The cursor opens on her square, stops at the edges, and shows even on a terminal with no styles.
  While it's open, only its own keys, `?` and Ctrl-C do anything.
- The first Tab goes to the well, wherever the cursor is. After the halt, Tab takes the other
  squares where her chart has a flag, lost bundles or a seedling all together, in one reading order.
- Squares are counted from the well. One in sight is described as "Here" would. Any other has its
  remembered depth, how long ago she saw it, and any remembered plant. She saw everything as the
  season began, and a cart's word of the road counts as seeing.
- At the edge of her sight, wind and shelter go by what she remembers of the squares beyond it. On
  her own square, the cursor always agrees with "Here".
- She can look even after a loss. Between seasons no route is shown.
- Each part of a trip takes the cheapest way by her chart. If just the way back is missing, there's
  no price, but the trail still shows the way there.
- A price ends with "A stuck cart could dry the halt first." just when all of these hold. She can
  afford the trip, and its way back ends at the halt. "Cart in" is no more than the steps of both
  parts, and that cart isn't the season's last. By her chart, she has no more water than both parts
  and the way on from the halt to the well take, or she knows no such way.
- Before every step of a walk she plans afresh, and stops if the trip isn't known or affordable.
  Enter on her own square only closes the cursor. Single steps may take any risk.
- A sandstorm stops a walk only if it follows other weather. One that will open the next season
  isn't announced.

### News
- A key's news is told as its turns end, each item once. If that needs two rows, it covers the hints.
  Between seasons it has one row, and if need be leaves a cart that got through to the count in the
  season's report.
- If she drops any straw, she's told, as in "You dropped 5 bundles at 20E 2N." That counts any that
  she found in the same turn, which isn't told by itself.
- "A shrub has taken root." is told if any rooted in the turns that a key took, even those of a
  rescue. It stops neither a rest nor a walk.
- Word of dropped straw, and then of a shrub, comes after everything else. Neither pushes out other
  news, and one that doesn't fit is left out.

### The railway
- A cart that gets through leaves one bundle at the well. The halt has water only while the last
  cart got through. A train leaves four bundles at the halt before each new season.
- Even the first cart may be stopped.

### Saving
- A game that can't be saved prints `straw: can't save` with the path and the reason as it starts,
  and exits with 1. A bad command line, a file that can't be loaded and a needless `--seed` are
  refused before that, and a missing terminal after it. A full disk needn't stop the start, and a
  save that fails later is reported in the game.
- For a link into a missing folder, Stet's runtime prints a line of its own before that one.
- Nothing is saved during a season, by Ctrl-C, or once the game is lost.
- During a season, `q` asks first, and says how many earlier seasons haven't been saved either.
- After a loss, `n` starts in the next seed's desert, and its first save replaces the old game's.
- A file that doesn't hold a saved game is refused, and left alone. One of over 16 MB isn't even
  read in.
- A file counts as changed if that happened since this run last read or wrote it. She's then told to
  move it away and try again, and the game is never saved under another name.
- A save from before there were checksums gets one when it's next saved.
- A release from before she could look with `x` refuses a save from this one, as if it were damaged.
- `--seed` is refused if the file already holds a game.
