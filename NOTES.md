# Notes

## Open questions
None.

## Rules that must always hold
1. **Nothing goes missing.** The grains' areas and the impurities add up to the whole sheet.
2. **No grain jumps.** A cell joins only a grain beside it, unless a new grain is born there, and
   that happens only in hammered metal. Only the player's hammer marks metal, and only within its reach.
3. **Heat and border length decide.** Cold metal never changes. A hotter border moves more readily,
   and prefers the move that shortens it.
4. **Impurities pin.** They never move, and they hold borders back. One goes only when the player takes
   back the latest pinch, which changes no cell but that pinch's. Every other stays where it is, for good.
5. **The chronicle is true.** Each birth and each loss is recorded once, nobody who is lost comes
   back, and nobody alive is older than the oldest survivor.
6. **Commissions are fair.** Work is accepted exactly when it's cold and is what was asked for, and one
   crystal means one piece.
7. **The screen doesn't mislead.** What it shows of a commission, a petition or a citizen is true of
   the sheet. The card never calls a commission spoiled that could still be finished, if need be by
   taking back a pinch. If it says to take the pinch back, pressing `u` then leaves the commission
   unspoiled. A petition's card says that it's too late exactly when the days left can't hold the rest
   of the 30. A notice is true of the latest petition to end.
8. **The city lasts.** No key but Ctrl-C loses it until the player has answered `y`.
9. **Petitions are fair.** One is granted exactly when its wish is met within its limits, and each that's
   accepted ends once and is tallied once.
10. **Petitions never change the metal.**

## Other rules
README.md gives the rest, and its numbers are the rules.

### The metal and the town
- The sheet is 52 by 36 cells, and its edges don't wrap around. Cells are neighbors if they share a side.
  Shared corners count only toward a border's length.
- A grain that's cut in two is still one citizen. The census, the sidebar, the chronicle and whether
  it's fine all go by its whole area.
- Grains that are born on the same day, such as the 48 founders, rank in age by their order of birth. Of
  equal crystals or equal rivals, a card names the elder.
- Hammering doesn't push borders. A mark stays on its cell, whichever grain that joins. A newborn's cells
  may touch only at a corner, and a scrap that's too small for one heals without a birth.
- A new sheet has a new chronicle and new citizens, none of whom has been named in a petition. It keeps
  the player's place in the commissions.

### Petitions
- A petition is judged after each sixtieth of a day, and after each whole pinch is thrown or taken back, so
  `u` can grant Ambition. It goes by the furnace's setting and the water's switch, and not by any temperature.
- The chronicle has one entry when a petition is accepted, and one when it ends, after that moment's other
  news. As its reason, a loss comes before too many impurities. If several of its citizens are lost at once,
  the reason is the first that it names. A notice doesn't name the citizen.

### Taking back
- A citizen is beside a cell if it shares a side with it, or with another cell that `u` gives back. So a
  stray cell that touched none of its grain stays an impurity, even if no time has passed.
- If only part of a pinch can go back, `u` makes the rest final. If none of it can, `u` does nothing.
- After `u`, the next pinch lands afresh, and not on the same cells.

### The keys
- `q` asks on every page, and takes the place of "Melt the city down?". `y` quits with code 0, `n` or
  Escape returns to the game as it was, and no other key does anything. Ctrl-C and signals work even
  during a question, and Ctrl-C gives code 130.
- The question about melting warns that an open petition will fail.
- `e` closes the petitions' page to the sheet, whichever page it was opened from. The page stays open
  after `x`, and after a number that accepts nothing. Both questions ignore these keys.

### The screen
- The picture is scaled to fit. Below 80 by 24, it leaves out some rows and columns of cells.
- At any size, a character has a dot if either cell that it shows is coarse, unless the other is an
  impurity. Names, stars and the hand hide dots.
- Without color, a character shows the first of these that it has: the hand, a star, a name, an impurity,
  the ring, a hammer mark, a dot, a border. Heat shows only as the temperature under the hand.
- A petitioner's `*` is near its middle, even on a cell that the picture leaves out, and only the hand hides
  it. Two share a star only when they have too few characters between them. In color, a star hides heat,
  hammer marks and the ring.
- The advice that a commission has no room comes before any other, and otherwise it's about the first unmet
  wish. While finished work is too hot to deliver, the card gives the hottest temperature.
- A petition's card rounds the days of the 30 down, and the days left up. It says why they wouldn't count
  even while the game is paused.
- The oldest survivor gives way to a petition's card below 29 rows, and older news below 26. For a notice,
  that's below 24 and 21. The chisel's "too hot" card takes one row more, even the last of the news, if it's
  beside a failure's notice, or Shelter's card with a reason or how to give it up.
- If no row is free below the picture, the offer of `u` takes the oldest news's.
