# Reviews

## 2027-01-08, after "Take back a pinch"
I found no bug. The gaps below are ones that NOTES.md names, but they can hurt a player.

### For the owner to decide
1. **`u` can leave an impurity for good, even at once and with nobody lost.** On seed 893, paused before
   any time has passed, press `r`, `i` and `u`. The ticket says that each cell goes back, which would leave
   the sheet as it was cast. The program offers "take back 8 of the pinch's 9 impurities", and one stays,
   though all 48 citizens are alive. Those keys leave an impurity on 7 of the first 3,000 seeds.
2. **On a fine edge that's hot, most pinches can't be taken back whole.** The ticket says that `u` works
   "hot or cold" for 5 days. Start the knife with `s` eight times and `h`, let 6 days run, and press `i`.
   Of seeds 1 to 100, this many still had an impurity after `u`:

   | Between `i` and `u` | Seeds |
   |-|-|
   | No time | 2 (86 and 94) |
   | 2 days, with the furnace warm | 19 |
   | `f`, and 4 days | 74 |
   | `t`, and 2 days | 88 |

   The help says only "within 5 days", and doesn't warn that waiting can cost cells.
3. **Doing what the card says can spoil a commission.** On seed 122, with the mirror set as the commission
   by a test, I threw pinches until there were 56 impurities, the most that it can spare. Then I hammered
   the bottom edge, let 6 days run and threw one more. The card's verdict was "This can't be finished unless
   the latest pinch is taken back." A player would expect `u` to save it. With no time passed, 3 cells went
   back, and the card said "Too many impurities to finish this. Press n for a new sheet." That happened on
   8 of 400 seeds.

### What I tried
- **In the built program, on a terminal:** the keys of the ticket's cases 1 to 4, and Wall's reasons. `u`
  twice, after giving up a petition, and after Ctrl-Z and a wait of 7 seconds. Pasted text, capitals, and
  Ctrl-C during each question. Extreme and invalid seeds. Resizing from 1 by 1 to 500 by 150, and keeping
  time with a key held down, up to 400 by 110. Burying all 1,872 cells with a petition open. 240 days of
  hammering under the torch, and scrolling the chronicle of some 50,000 births. A minute of random keys
  and sizes.
- **In tests that aren't committed:** 18 random games of 500 actions, across all six commissions, against
  the checks in screens.tests. Its check of the chronicle expects one line for each entry, so it fails on a
  petition's ending that rightly wraps. I left out that one check once a game had such an entry.

### What's called proved
The claims permit each of these slips, as a scratch copy showed. The program makes none of them, and
README.md now says that those parts are only tested.
- Two adjacent cells of a pinch go back to a citizen who is far away, since each is beside the other.
- The verdict blames the latest pinch for every spoiled commission, even when there's no pinch.
- The day on the screen turns every 30 steps, so that a pinch lasts 10 days and a petition 120.
