# The City of Crystals

This is a game for the terminal, which lets you see how heat and hammering change the inside of a metal.
Metal is made of tiny crystals called grains, and here each is a citizen with a name and a color. Warm
borders shift to shorten themselves, so large citizens absorb small ones. You heat, cool and hammer the
sheet to fill six commissions, for fine edges and enormous crystals. Meanwhile the citizens bring you
petitions, and the town chronicle records births, lost neighbors and the oldest survivor.

## Your first knife
Build the game and start it, in a terminal of at least 80 columns by 24 rows:

    stet build
    tmp/main --seed 1

The sheet is on the left, and your hand is the `+` in its middle. The card on the right asks for "A knife
for the cook", which needs fine grains along the dotted bottom edge.

1. Press `p` to pause.
2. Press `s` 8 times and `a` 13 times, which takes your hand to the bottom left.
3. Press `h`, `d`, `d`, 14 times over, which hammers the whole edge.
4. Press `p` to let time run. Fresh grains are born where you hammered. Within two seconds the card's bar
   turns green, and it says "Now make it all cold."
5. Press `f` twice to turn the furnace off. Within three seconds the card says "Ready! Press Enter to
   deliver it."
6. Press Enter.

The news below the sheet now says "A knife for the cook is delivered, and the city rings its bells." The
card moves on to "Commission 2 of 6", which is "A gem for the jeweler". Play on, or press `q` and then `y`
to quit.

## How to play
A seed gives the same founders each time, and without `--seed` you get a new city. The picture is in color
if the terminal has 256 colors, and in outlines if it has fewer.

A day lasts a second. Time stops while you pause, read a page or answer a question, but your hand, the
hammer and the sprinkler still work during a pause. Metal is cold below 300°C, and then time doesn't change
it. The hotter it is, the faster its borders move.

| Key | What it does |
|-|-|
| arrows, or `w` `a` `s` `d` | Move your hand |
| `t`, `c` | Turn the torch or the cooling water on or off |
| `h` | Hammer. Fresh grains are born there once it's warm |
| `i` | Sprinkle impurities, which pin borders |
| `u` | Take back the latest pinch of impurities, within 5 days |
| `r` | Change the tools' reach: a circle that's 9, 15 or 5 cells across |
| `f` | Turn the furnace under the whole sheet: warm, hot or off |
| Enter | Deliver the commission, once the whole sheet is cold |
| Tab | Read the chronicle and the census |
| `e` | Open or close the petitions. There, `1`, `2` or `3` accepts one, and `x` gives it up |
| `p`, `n`, `?`, `q` | Pause, start a new sheet, get help, quit. `n` and `q` ask first, since nothing is saved |

## Commissions
The patrons come in this order, and each asks for at least this much:

| Commission | Fine edges | One crystal |
|-|-|-|
| Knife | 60% of the bottom | |
| Gem | | 40% of the sheet |
| Sword | 70% of the top, and 70% of the bottom | |
| Turbine | | 75% |
| Chisel | 75% of the right | 70% |
| Mirror | | 97% |

An edge is the four rows or columns along one side, and a cell there is fine if its grain has at most
20 cells. Dots mark the metal that's still coarse, but never cover an impurity, which in color is black.
One crystal is the largest piece on the sheet, whoever it belongs to. A piece is cells of one grain that
are joined by shared sides, and not by corners or impurities.

Delivering leaves the sheet and its city as they are, and play goes on after the last commission.

An impurity replaces a cell of metal, so it counts against these percentages, and enough of them can bury
a citizen. A commission has no room once they have left too few cells of metal for it, or no stretch of
metal, joined by shared sides, that's large enough for its crystal. The card then calls it spoiled, and
tells you to start a new sheet, unless the latest pinch is to blame and isn't final. In that case it says
to take the pinch back if `u`, pressed now, would save the commission. If it wouldn't, the card says that
too little of the pinch can go back for now, since a citizen may yet return. The card doesn't notice any
other hopeless sheet, such as an edge that's walled into scraps.

## Taking back a pinch
Each press of `i` throws one pinch of impurities. On the sheet, `u` gives each cell that the latest pinch
turned into an impurity back to the citizen who had it. That's the only way for an impurity to go. It works
paused or running, hot or cold, wherever the hand is, and a line just below the picture offers it. A pinch
that added no impurity doesn't count.

A pinch is final once it has been taken back, another has been thrown, 5 days have run, or you accept a
petition or start a new sheet. Nothing else makes it final. What's taken back is an open petition's to
spare again, but `u` never reopens a petition that has ended, even if that very pinch failed it. Nor does
it undo a delivery.

Nobody who is lost comes back, and no grain jumps. So a cell stays an impurity if its citizen has been
lost, even to that very pinch, or isn't beside it. The offer then says how much of the pinch would go back.
Borders move, so waiting can cost cells, most of all when the metal is hot. The help warns of that.

## Petitions
Citizens ask for your help too, alongside the commissions and after them. A citizen can ask if it has
more than 20 cells and has never been named in an accepted petition. If at least five can, they bring
three petitions, and you can have one open at a time. The table takes them in the census's order, which
begins with the largest.

| Petition | Who asks | Their wish | Try a hot furnace, and |
|-|-|-|-|
| Shelter | The last three | To live through 30 days on end with the furnace hot | Wide water, carried from one to the next every two days |
| Wall | The last one | The same, with the water off too | Six medium pinches of impurities on the citizen |
| Ambition | The middle one, or the later of the middle two | A larger whole area than every other citizen | A medium blow each day, just outside its border |

A petition is granted as soon as its wish is met, even while the game is paused or the sheet is hot. It
fails as soon as one of its citizens is lost, the sheet has gained more than 24 impurities since you
accepted it, or 60 days have run. At the same moment, a loss or too many impurities beats a grant, and a
grant beats the deadline. Giving up fails it, and so does melting the city down. The 30 days start again
whenever any time passes with the furnace not hot or, for Wall, with the water on.

The open petition has a card beside the sheet, and each of its citizens bears a `*`, which in color is
white on magenta. Whenever the 30 days wouldn't count, the card says why. The petitions' page tallies
those granted and those failed, across sheets.

Once Shelter or Wall needs more days than it has left, fractions included, its card says that it's too
late, and how to give it up, in place of the count toward 30 and any such reason. The petition still stays
open until it fails. Exactly enough days isn't too late, and Ambition never is.

When a petition ends, its card gives way to a notice that it was granted, or that it failed and why. That
stays until 5 days have run, or you accept another petition or start a new sheet. Melting the city down
leaves no notice.

## What's proved
`stet prove` shows that these rules hold in every game. The proofs stop short of the screen and the clock,
so they count time in steps, and cover what the game decides but not the words that it shows. They don't
rule out a crash, and cover only what finishes without one. Indexes, arithmetic and the range of
temperatures are checked at run time where they aren't proved.

- **The books.** The grains' areas and the impurities always add up to the whole sheet, and each area
  is a true count of that grain's cells.
- **Growth.** In each step of time, a cell stays as it is, joins a grain that was beside it, or is
  hammered metal that becomes part of a new grain. Once a sheet is cast, nothing else gives a cell to a
  grain, but for taking back a pinch. Time never changes the grain of a cell below 300°C, and never moves,
  adds or removes an impurity.
- **The tools.** A new sheet has no hammer marks. Only the hammer makes them, and it marks exactly the
  cells within its reach. A mark stays until its cell is warm. The sprinkler can only add impurities,
  and only within reach. Only the code for the tools' keys swings the hammer, sprinkles or takes a
  pinch back.
- **Taking back.** It changes no cell but those that the latest pinch turned into impurities, and every
  other impurity stays where it is, for good. A cell goes back only to the citizen who had it, and always
  does if that citizen is beside it. A pinch is final exactly when "Taking back a pinch" says. Taking it
  back leaves the day, the heat, the hammer marks and the tools as they are, and adds nothing to the
  chronicle unless it decides a petition.
- **Commissions.** A commission is accepted exactly when every cell is cold and each of its wishes is
  met, by a true count of the largest piece's cells, or of the fine cells in an edge's four rows or
  columns. Its percentages are those counts, rounded down. Only a delivery brings the next commission,
  and it leaves the sheet as it is.
- **Spoiled work.** A commission is judged to have no room if impurities leave none for its crystal, and
  never while some arrangement of grains would meet its wishes. It isn't judged spoiled if a pinch isn't
  yet final, and giving its cells back to the living would allow such an arrangement. When it has no room
  but isn't spoiled, the advice is to take the pinch back exactly if it would then be judged to have room.
- **Petitions.** The open petition is granted as soon as its wish is met within its limits, and never
  otherwise. It fails as soon as it breaks a limit, or you give it up or melt the city down, and never
  otherwise. None is already decided when it's offered. Each that ends is recorded once in the chronicle
  and tallied once, and a new sheet keeps the tally. Accepting and giving up leave the metal, its heat, the
  tools and the random numbers to come as they are.
- **Too late.** A petition is judged too late exactly when it's Shelter or Wall, and the days left can't
  hold the rest of the 30. It then stays too late, and is never granted. Any other Shelter or Wall can't
  run out of time while its days go on counting.
- **Notices.** A petition that ends leaves a notice of its true outcome, unless the city is melted down.
  A notice always agrees with the chronicle's latest ending, and there's none while a petition is open.
  It stays exactly until 5 days have run, or you accept another petition or start a new sheet.
- **The town.** Its citizens are exactly the grains on the sheet, and a lost grain never comes back.
  After the founding, the chronicle gains one birth for each grain that appears, one loss for each that
  vanishes, and no other births or losses. No entry is ever changed. Nobody alive was born before the
  town's oldest survivor.
- **The city lasts.** Only the code for the question "Melt the city down?" casts a new sheet during a
  game, and only the code for "Quit the game?" quits. Each does so only when `y` is pressed. This doesn't
  cover Ctrl-C and signals.

## What's only tested
`stet test --scripts` tries these on chosen and generated games, but nothing proves them.

- **Growth.** Warm borders do move. A cell's own heat sets its odds of moving and healing, and no direction
  is favored. Borders prefer to shorten, large grains absorb small ones, and impurities hold borders back.
  Warm hammered metal gives birth, to grains of 5 to 9 cells from one square of nine.
- **Heat and time.** Heat spreads, and settles to the furnace's. The torch and the water play on the cells
  within reach. A day has 60 steps, and time stops while you pause, read a page or answer a question.
- **The keys.** Each key does what its table says, and the questions open and close when they should.
  Ctrl-C and signals end the program at once.
- **Taking back.** It gives the cells that a slow model gives, among moving borders, so none goes back to
  a citizen who has moved away. The sheet's page offers it exactly when it would remove an impurity, and
  says how many if that isn't the whole pinch.
- **Commissions.** Their wishes are those in the table. Each accepts the least work that it asks for, and
  refuses one cell less. All six can be delivered from one sheet, which a simple player does on three seeds.
  The steps in "Your first knife" deliver it.
- **The card's advice.** It calls a commission spoiled exactly when there's no room even without the latest
  pinch, so it blames the pinch only when that's at fault. It says to take the pinch back exactly when
  pressing `u` would save the commission. It asks for one piece when a citizen has the cells for a crystal,
  but is cut.
- **Petitions.** Those on offer name the citizens, and end at the moments and for the reasons, that a slow
  model of their rules gives. Every cell stays as in the same game without them, if the same pinches are
  taken back. On twenty seeds, the hot furnace alone wins each kind on a minority, and a simple player who
  follows the table wins each on a majority.
- **The town.** No two citizens have the same full name. The chronicle has the right days, ages, parents,
  fates and deliveries, and announces the right citizen as the oldest.
- **The words on the screen.** At 80 columns, the cards, the sidebar, the petitions' page, the census, the
  news and a notice agree with the cells and the chronicle. The commission's card names whose the largest
  crystal is. A petition's card says that it's too late exactly when a hot furnace could no longer win
  Shelter or Wall, and until then says why the 30 days wouldn't count. Both cards, or the commission's and
  a notice, show in full at 80 by 24, with the offer. The chronicle's page has every word of each entry.
- **The picture.** Names, colors, dots, the hand and its ring are on the right cells. Hammer marks and
  impurities show among the dots, and so does the ring on a terminal without color. Dots leave no gaps on a
  larger screen, and borders are much darker than the grains beside them. Each petitioner bears a star,
  whose color is unlike the metal's.
