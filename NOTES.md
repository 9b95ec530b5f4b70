# Notes

## Open questions about the spec
- **Does a slip count as losing sand?** The spec says that a cell loses sand only when the wind
  there beats its shelter, and makes no exception. So a steep face slips only while the wind beats
  its shelter too, and the worker has no shovel. Only the wind clears the road.
- **What is stable ground?** It's taken to mean that no grain has landed on the square or left it,
  even if the two would cancel out. The turns are counted from when the seedling was planted.

## What must always hold
1. Sand moves in whole units, and none appears or vanishes except at the map's edge.
2. A square loses sand only when the wind there beats its shelter.
3. A shrub takes root only after its ground has stayed stable for the required turns.
4. A key that's refused costs me nothing: no turn, no water and no straw.
5. I'm never stuck in the dunes. Whatever the sand does, the season comes to its end.
6. A saved game comes back just as I left it, and a failed save never spoils the last one.
7. Good work can win the game, and doing nothing loses it.
