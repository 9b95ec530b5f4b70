# Reviews

## 2027-01-08, after the shovel (ef390c8)
**No bug found.**

### What I tried
- The built program on a terminal: the shovel's six cases, the help, the quit dialog, a loss and a
  new desert, pasted and unknown keys, a small and a resized window, plain terminals, and piped input.
- Saves that are empty, cut short or doubled. A save reached through links, or with a long or odd
  name. One that's deleted, replaced or has its folder moved during play, and two runs on one file.
  No game was lost or overwritten. Read-only files weren't tried, since I ran as root.
- Up to three years in each of 40 deserts, mixing good play with random digs, flags, walks and
  rescues, in a test that isn't committed. Every bundle was accounted for, and routes cost the same
  as by a slow search. Off the road, no single action changed the chart out of her sight. No seedling,
  shrub or straw outlasted the depth that should end it, messages fitted, and saves read back the same.

### For the owner to decide
These look deliberate. Each starts a new game in desert 7, with its help closed.

1. **She can't dig sheltered sand.** Walk to `3E 6N`, and press space and `e`. On sand 4, it says "The
   sand here is too sheltered to dig." The ticket lists only two refusals, but SPEC.md says that
   sheltered sand stays. This is the open question in NOTES.md.
2. **A walk that she could afford can strand her.** Press `z` eight times, `c`, `z`, `z`, `d`, and `.`
   52 times. With 47 water, the halt is priced at "36 water, then 0 to the halt", with no warning.
   Enter stops on turn 121, when a stuck cart leaves the halt dry. She has 15 water, the well takes
   32, and the 13th `r` ends in a rescue. Rule 10 holds, since the walk itself didn't run her dry.
   Should the price warn when it counts on the halt, and a cart is due before she gets there?
3. **A shrub can take root untold.** Press `w`, `w`, space, `p`, `s`, `s`, and `.` 29 times, and walk to
   `12E 0N`. The seedling roots on the way, but she hears only "The cart got through." With `z` three
   times in place of the waits and the walk, she hears nothing of it. The map and "Green" do show it.
   A test expects this of a walk, but NOTES.md says that a walk's news is told, "each item once", and
   doesn't give this exception.

Already settled by the owner: a save from before there were checksums can load with damage. Of 20
such files with one bit changed, 10 loaded without a word.
