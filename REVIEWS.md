# Reviews

## 2027-01-08, after the shovel (ef390c8)
**No bug found.**

### What I tried
- The built program on a terminal: the shovel's six cases, the help, the quit dialog, a loss and a
  new desert, pasted and unknown keys, a small and a resized window, plain terminals, and piped input.
- Saves that are empty, cut short or doubled. A save reached through links, or with a long or odd
  name. One that's deleted, replaced or has its folder moved during play, and two runs on one file.
  No game was lost or overwritten. Read-only files weren't tried, since I ran as root.
- Up to three years in each of 40 deserts, mixing good play with random digs, flags, walks and
  rescues, in a test that isn't committed. Every bundle was accounted for, and routes cost the same
  as by a slow search. Off the road, no single action changed the chart out of her sight. No seedling,
  shrub or straw outlasted the depth that should end it, messages fitted, and saves read back the same.

### For the owner to decide
These look deliberate. Each starts a new game in desert 7, with its help closed.

1. **She can't dig sheltered sand.** Walk to `3E 6N`, and press space and `e`. On sand 4, it says "The
   sand here is too sheltered to dig." The ticket lists only two refusals, but SPEC.md says that
   sheltered sand stays. This is the open question in NOTES.md.
2. **A walk that she could afford can strand her.** Press `z` eight times, `c`, `z`, `z`, `d`, and `.`
   52 times. With 47 water, the halt is priced at "36 water, then 0 to the halt", with no warning.
   Enter stops on turn 121, when a stuck cart leaves the halt dry. She has 15 water, the well takes
   32, and the 13th `r` ends in a rescue. Rule 10 holds, since the walk itself didn't run her dry.
   Should the price warn when it counts on the halt, and a cart is due before she gets there?
3. **A shrub can take root untold.** Press `w`, `w`, space, `p`, `s`, `s`, and `.` 29 times, and walk to
   `12E 0N`. The seedling roots on the way, but she hears only "The cart got through." With `z` three
   times in place of the waits and the walk, she hears nothing of it. The map and "Green" do show it.
   A test expects this of a walk, but NOTES.md says that a walk's news is told, "each item once", and
   doesn't give this exception.

Already settled by the owner: a save from before there were checksums can load with damage. Of 20
such files with one bit changed, 10 loaded without a word.

## 2027-01-08, a second look (463ed5d)
**No bug found.** The three points above still stand.

### What I tried
- Four earlier releases, built from the history. Each one's save loads with the same map, and plays
  on. They take or refuse today's save as NOTES.md says. In 12 deserts, the same 400 random moves
  with no dig gave the same screen and the same saves, before and after the shovel.
- Deserts beyond README.md's run. Doing nothing lost all of 20,000 to 79,999, and the simple player
  won all of 20,000 to 37,999, within 8 seasons. Six games were played for 100 years each.
- 139,008 affordable walks from the well in 900 untended deserts, each followed by `r` until home.
  None took more than 8 steps over its plan. The way home ended in a rescue 74 times. In the four
  that I replayed, the halt had dried or the dunes had moved. Sand never shut her in at the well.
- Ctrl-Z and `fg`, signals, a closed terminal, a limit on file size, and 25 kills at random moments
  in a run of seasons and saves. No save was spoiled, and a private save stayed private.
- Odd command lines, keys that come hard on Escape, broken UTF-8, and keys under the quit dialog.
  Read-only files still weren't tried, since I too ran as root.

### For the owner to decide
Each starts a new game, with its help closed.

4. **What she does with her last water isn't on her map.** In desert 7, press `d` 20 times, `w`, `w`,
   space, `.` 74 times, and `p`. She plants at `20E 2N`, drops 5 bundles there, and is rescued. The
   map shows neither the seedling nor the bundles, Tab skips the square, and the cursor says "sand
   0, seen 21 turns ago." Both are there, as a walk to `20E 3N` shows. The message doesn't say that
   she dropped any straw, either. Should her chart keep the square where she fell?
5. **In desert 56484, doing nothing takes eight years to lose.** Press `z` eight times and `c`, over
   and over. The halt closes after season 32. Rule 7 holds, but README.md and the test "in any
   desert, steady work wins and doing nothing loses" allow six years, and that check fails for this
   desert. It's the only one of 60,000, so the gate could very rarely fail by drawing it. Is six
   years a rule of the game, or only the test's limit?
6. **A flag hides a blocked road.** In desert 72, rest through three seasons, press `z` seven times,
   walk to `13E 0N`, and press `.` four times, `f` and `a`. The top line says "Road blocked", but the
   map has no `><`, since the flag stands on the only drift. The cursor does show sand 3 there.
   NOTES.md says only that a flag hides straw's marks.
