# Notes

## Open questions
None.

## Rules that must always hold
1. **Nothing goes missing.** The grains' areas and the impurities add up to the whole sheet.
2. **No grain jumps.** A cell joins only a grain beside it, unless a new grain is born there, and
   that happens only in hammered metal. Only the player's hammer marks metal, and only within its reach.
3. **Heat and border length decide.** Cold metal never changes. A hotter border moves more readily,
   and prefers the move that shortens it.
4. **Impurities pin.** They never move, and they hold borders back. One goes only when the player takes
   back the latest pinch, which changes no cell but that pinch's. Every other stays where it is, for good.
5. **The chronicle is true.** Each birth and each loss is recorded once, nobody who is lost comes
   back, and nobody alive is older than the oldest survivor.
6. **Commissions are fair.** Work is accepted exactly when it's cold and is what was asked for, and one
   crystal means one piece.
7. **The screen doesn't mislead.** What it shows of a commission, a petition or a citizen is true of
   the sheet. The card never calls a commission spoiled that could still be finished, if need be by
   taking back a pinch. If it says to take the pinch back, pressing `u` then leaves the commission
   unspoiled. A petition's card says that it's too late exactly when the days left can't hold the rest
   of the 30. A notice is true of the latest petition to end.
8. **The city lasts.** No key but Ctrl-C loses it until the player has answered `y`.
9. **Petitions are fair.** One is granted exactly when its wish is met within its limits, and each that's
   accepted ends once and is tallied once.
10. **Petitions never change the metal.**

## Other rules
- The sheet is 52 by 36 cells on any terminal, and is scaled to fit. Its edges don't wrap around.
  Below 80 by 24, the picture leaves out some rows and columns of cells.
- Cells are neighbors if they share a side. Shared corners count only toward a border's length.
- Grains that are born on the same day, such as the 48 founders, rank in age by their order of birth.
- A grain that's cut in two is still one citizen. The census, the sidebar, the chronicle and whether
  it's fine all go by its whole area.
- When a crystal is the first unmet wish, and some citizen has enough cells for it in all, the card
  says that the crystal has to be in one piece.
- The card says whose the largest crystal is, taking the elder on a tie. While finished work is too hot
  to deliver, it gives the hottest temperature.
- A newborn has 5 to 9 cells, from one square of nine, and some may touch the rest only at a corner.
  Smaller scraps of hammered metal heal without a birth.
- Hammering only lets grains be born, and doesn't push borders.
- Hammer marks stay on a cell, whichever grain it joins, until warmth heals them.
- An impurity replaces a cell of metal, so impurities can bury a grain. They count against a
  commission's percentage.
- The advice that a commission is spoiled comes before any other. While it's only the latest pinch that
  spoils it, and that isn't final, the card says to take the pinch back if that would save it now, and
  otherwise that too little of the pinch can go back for now.
- README.md's numbers for the commissions, edges, fine grains, petitions and reach are the rules.
- Delivering leaves the sheet and its city as they are. After the last commission, play goes on.
- A new sheet has a new chronicle, and keeps the player's place in the commissions and the tally of
  petitions. All of its citizens are new, so none has been named in a petition.
- Nothing is saved.
- A day lasts a second. Time stops while the game is paused, or a page or a question is open.
- `q` asks on every page, and takes the place of "Melt the city down?". `y` quits with code 0, `n` or
  Escape returns to the game as it was, and no other key does anything.
- Ctrl-C and signals end the program at once, even during a question. Ctrl-C gives code 130.
- The hand, the hammer and the sprinkler work while the game is paused.
- At any size, a character has a dot if either cell that it shows is coarse, unless the other is an
  impurity. Names, stars and the hand hide dots.
- Without color, a character shows the first of these that it has: the hand, a star, a name, an impurity,
  the ring, a hammer mark, a dot, a border. Heat shows only as the temperature under the hand.
- The news below the sheet cuts off an entry that's too long. The chronicle's page wraps it.
- `e` closes the petitions' page to the sheet, whichever page it was opened from. The page stays open
  after `x`, and after a number that accepts nothing. Both questions ignore these keys.
- A petition is judged after each sixtieth of a day, and after each whole pinch is thrown or taken back.
  If one pinch both buries a citizen and adds too many, the reason is the loss.
- A petition goes by the furnace's setting and the water's switch, and not by any temperature. Switching
  them costs nothing unless time passes.
- The chronicle has one entry when a petition is accepted, and one when it ends, after that moment's
  other news. If several of its citizens are lost at once, the reason is the first that it names.
- The question about melting warns that an open petition will fail.
- A petition's card rounds the days of the 30 down, and the days left up. Of equal rivals, it names the
  elder. To make room for it, the oldest survivor gives way below 29 rows, and older news below 26.
- A petitioner's `*` is near its middle, and only the hand hides it. Two share a star only when they have
  too few characters between them. Below 80 by 24, it may stand for a cell that the picture leaves out.
- In color, a `*` has a background of its own, which hides heat, hammer marks and the ring there.
- Until it's too late, a petition's card says why the 30 days wouldn't count, paused or running. Beside the
  chisel's "too hot" card, Shelter's reason, or how to give it up, takes one more row from the oldest
  survivor or the news, which at 24 rows is all.
- When a petition ends, its card gives way to a notice of its kind, and that it was granted or why it
  failed. That stays until 5 days have run, fractions included, or the player accepts another petition or
  starts a new sheet. Melting the city down leaves none.
- A notice doesn't name the citizen who was lost. At 24 rows, it takes the oldest survivor's place only if
  it's of a failure, and is beside the chisel's "too hot" card.
- A cell whose citizen is lost, or isn't beside it, stays an impurity, and the rest of the pinch goes back.
  That holds even if no time has passed, as when the pinch itself buried the citizen, or landed on a stray
  cell that touched none of its grain. The help warns that waiting can cost cells.
- A citizen is beside a cell if it shares a side with it, or with another cell that `u` gives back.
- If only part of a pinch can go back, the offer says how much, and `u` makes the rest final. If none of it
  can, there's no offer and `u` does nothing, though a citizen may yet return to its side within the 5 days.
- The offer of `u` is just below the picture. If there's no free row there, it takes the oldest news's.
- Taking back a pinch can grant Ambition. It never reopens a petition that has ended, or undoes a delivery.
- Delivering, giving up a petition, and a number that accepts nothing don't make a pinch final.
- After `u`, the next pinch lands afresh, and not on the same cells.
