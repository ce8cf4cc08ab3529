# Reviews

## 2027-01-08, after "Take back a pinch"
I found no bug. The gaps below are ones that NOTES.md names, but they can hurt a player.

### For the owner to decide
1. **`u` can leave an impurity for good, even at once and with nobody lost.** On seed 893, paused before
   any time has passed, press `r`, `i` and `u`. The ticket says that each cell goes back, which would leave
   the sheet as it was cast. The program offers "take back 8 of the pinch's 9 impurities", and one stays,
   though all 48 citizens are alive. Those keys leave an impurity on 7 of the first 3,000 seeds.
2. **On a fine edge that's hot, most pinches can't be taken back whole.** The ticket says that `u` works
   "hot or cold" for 5 days. Start the knife with `s` eight times and `h`, let 6 days run, and press `i`.
   Of seeds 1 to 100, this many still had an impurity after `u`:

   | Between `i` and `u` | Seeds |
   |-|-|
   | No time | 2 (86 and 94) |
   | 2 days, with the furnace warm | 19 |
   | `f`, and 4 days | 74 |
   | `t`, and 2 days | 88 |

   The help says only "within 5 days", and doesn't warn that waiting can cost cells.
3. **Doing what the card says can spoil a commission.** On seed 122, with the mirror set as the commission
   by a test, I threw pinches until there were 56 impurities, the most that it can spare. Then I hammered
   the bottom edge, let 6 days run and threw one more. The card's verdict was "This can't be finished unless
   the latest pinch is taken back." A player would expect `u` to save it. With no time passed, 3 cells went
   back, and the card said "Too many impurities to finish this. Press n for a new sheet." That happened on
   8 of 400 seeds.

### What I tried
- **In the built program, on a terminal:** the keys of the ticket's cases 1 to 4, and Wall's reasons. `u`
  twice, after giving up a petition, and after Ctrl-Z and a wait of 7 seconds. Pasted text, capitals, and
  Ctrl-C during each question. Extreme and invalid seeds. Resizing from 1 by 1 to 500 by 150, and keeping
  time with a key held down, up to 400 by 110. Burying all 1,872 cells with a petition open. 240 days of
  hammering under the torch, and scrolling the chronicle of some 50,000 births. A minute of random keys
  and sizes.
- **In tests that aren't committed:** 18 random games of 500 actions, across all six commissions, against
  the checks in screens.tests. Its check of the chronicle expects one line for each entry, so it fails on a
  petition's ending that rightly wraps. I left out that one check once a game had such an entry.

### What's called proved
The claims permit each of these slips, as a scratch copy showed. The program makes none of them, and
README.md now says that those parts are only tested.
- Two adjacent cells of a pinch go back to a citizen who is far away, since each is beside the other.
- The verdict blames the latest pinch for every spoiled commission, even when there's no pinch.
- The day on the screen turns every 30 steps, so that a pinch lasts 10 days and a petition 120.

## 2027-01-08, a second look
I found no bug. I left taking back to the review above, and looked at terminals, colors, signals, and
whether the game's advice works. No rule forbids what's below, but each can hurt a player.

### For the owner to decide
1. **`u` is offered after a slip that it can't mend.** Wall's hint, six medium pinches, can use all 24
   impurities. On seed 1, paused, press `e` and `2`, and then `i` until Wall fails. The page offers "take back
   the pinch", but after `u` the sheet is within the limit again, at 24, and Wall stays failed. NOTES.md says
   so, but neither the help nor README.md warns of it.
2. **Ambition's ending is gone from the screen before it can be read.** Press `e`, `3` and `f`, and follow the
   hint until the card vanishes. On seeds 1 to 40, births and losses pushed the ending out of the news within
   a second every time, and within 0.2 seconds on 27, even with no more blows. On 2 it never showed. The
   player has to open the petitions or the chronicle to learn whether it was granted.
3. **A petition's card urges on work that can't be finished.** On seed 1, accept Wall, turn the furnace off
   and let 35 days run. The card says "0 of 30 days", "The furnace isn't hot" and "25 days left". Make it hot,
   and it counts "1 of 30 days". Nothing says that it's too late, though a commission's card would.
4. **In color, an impurity among the dots looks like a border.** At 80 by 24 on seed 1, paused, make the reach
   narrow, go to Nell on the bottom edge, press `i` four times and move away. Impurities are black elsewhere,
   but one that shares a character with coarse metal is a dot on dark gray, as borders there are. That's the
   edge where they count against the knife. Without color they show plainly.

### What I tried
- **In the built program, on a terminal:** true color against 256 colors, warm, cold and under the torch.
  `NO_COLOR`, the C locale, and `TERM` as xterm, linux, screen, vt100 and dumb. Every control key, function
  keys, invalid UTF-8 and a terminal's replies, on the sheet, on the petitions' page and in both questions.
  Closing the terminal, four signals during a question, a terminal that stops reading, and pipes at either end.
  Ctrl-Z, `bg`, a resize and `fg` during a question. Giving up petitions until nobody asks, and paging through
  that chronicle's wrapped entries while resizing. Memory stayed under 4 MB for 180 days.
- **Two oddities of the terminal library, which I don't count as bugs:** with no shell to suspend to, Ctrl-Z
  gives the terminal back for a second, and `Ctrl-\` in that second is a signal that ends the game. After the
  start of a paste that never ends, Ctrl-C does nothing.
- **In tests that aren't committed:** each commission, with each petition or none and a pinch to take back, at
  90 sizes from 80 by 24 to 200 by 50. Nothing was cut off. README.md's steps for the knife, at a person's pace,
  delivered it on all of 100 seeds, and on 99 after dawdling for 10 days. Torching the largest grain's border
  for 80 days, as the card advises, left it 1,181 cells on average against 142 without, but lost it on 5 of 40.
