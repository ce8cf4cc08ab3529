# The City of Crystals

A game for the terminal. Metal is made of tiny crystals called grains, and here each is a citizen
with a name and a color. Warm borders shift to shorten themselves, so large citizens absorb small
ones. Heat, cool and hammer the sheet to fill six commissions, for fine edges and enormous crystals,
while the town chronicle records births, lost neighbors and the oldest survivor.

    stet build
    tmp/main            # a new city
    tmp/main --seed 1   # the same founders each time

It's meant for a terminal of at least 80 by 24 with 256 colors. With fewer colors, it draws outlines.

| Key | What it does |
|-|-|
| arrows, or `w` `a` `s` `d` | Move your hand |
| `t`, `c` | Turn the torch or the cooling water on or off |
| `h` | Hammer. Fresh grains are born there once it's warm |
| `i` | Sprinkle impurities, which pin borders |
| `r` | Change the tools' reach: a circle that's 9, 15 or 5 cells across |
| `f` | Turn the furnace under the whole sheet: warm, hot or off |
| Enter | Deliver the commission, once the whole sheet is cold |
| Tab | Read the chronicle and the census |
| `p`, `n`, `?`, `q` | Pause, start a new sheet, get help, quit. `n` and `q` ask first, since nothing is saved |

An edge is the four rows or columns along one side, and a cell there is fine if its grain has at most
20 cells. One crystal is the largest piece on the sheet, whoever it belongs to. A piece is cells of one
grain that are joined by shared sides, and not by corners or impurities. The patrons come in this
order, and each asks for at least this much:

| Commission | Fine edges | One crystal |
|-|-|-|
| Knife | 60% of the bottom | |
| Gem | | 40% of the sheet |
| Sword | 70% of the top, and 70% of the bottom | |
| Turbine | | 75% |
| Chisel | 75% of the right | 70% |
| Mirror | | 97% |

For the first commission, hammer along the dotted bottom edge. When the bar turns green, press `f`
twice to turn the furnace off, and press Enter once the sheet has cooled.

The card calls a commission spoiled once impurities have left too few cells of metal for it, or no
stretch of metal, joined by shared sides, that's large enough for its crystal. It doesn't notice any
other hopeless sheet, such as an edge that's walled into scraps.

## What's proved
- **The books.** The grains' areas and the impurities always add up to the whole sheet, and each area
  is a true count of that grain's cells.
- **Growth.** In each step of time, a cell stays as it is, joins a grain that was beside it, or is
  hammered metal that becomes part of a new grain. Once a sheet is cast, nothing else gives a cell to a
  grain. Time never changes the grain of a cell below 300°C, and never moves, adds or removes an
  impurity. That anything does move, and how readily, is only tested.
- **The tools.** A new sheet has no hammer marks. Only the hammer makes them, and it marks exactly the
  cells within its reach. A mark stays until its cell is warm. The sprinkler can only add impurities,
  and only within reach. Only the code for the tools' keys swings the hammer or sprinkles, but which
  key does what is only tested.
- **Commissions.** A commission is accepted exactly when every cell is cold and each of its wishes is
  met, by a true count of the largest piece's cells, or of the fine cells in an edge's four rows or
  columns. Its percentages are those counts, rounded down. Only a delivery brings the next commission,
  and it leaves the sheet as it is. That the wishes are those in the table above is only tested.
- **Spoiled work.** A commission is judged spoiled whenever impurities leave no room for its crystal,
  however the grains are arranged. It's never judged spoiled while some arrangement of grains around
  those impurities would meet all of its wishes.
- **The town.** Its citizens are exactly the grains on the sheet, and a lost grain never comes back.
  After the founding, the chronicle gains one birth for each grain that appears, one loss for each that
  vanishes, and no other births or losses. No entry is ever changed. Nobody alive was born before the
  town's oldest survivor. The rest of what the chronicle says is only tested.
- **The city lasts.** Only the code for the question "Melt the city down?" casts a new sheet during a
  game, and only the code for "Quit the game?" quits. Each does so only when `y` is pressed. When the
  questions open and close is only tested, and so are Ctrl-C and signals, which end the program at once.

The proofs stop short of the screen, and they cover only calls that finish without a panic.

## What's only tested
- A cell's own heat sets its odds of moving and healing, and no direction is favored. Borders prefer
  to shorten, large grains absorb small ones, and impurities hold borders back. Warm hammered metal
  gives birth, to grains of 5 to 9 cells from one square of nine.
- Each commission accepts the least work that the table asks for, and refuses one cell less. All six
  can be delivered from one sheet, which a simple player does on three seeds.
- The card calls a commission spoiled exactly when impurities have left too few cells of metal for it,
  or too small a stretch. It asks for one piece when a citizen has the cells for a crystal, but is cut.
- The chronicle's days, ages, parents, fates and deliveries, and whom it announces as the oldest.
- The commission's card, the dots, the sidebar, the census and the news agree with the cells and the
  chronicle, on a screen of 80 columns. Names, colors, the hand and its ring are on the right cells.
  Hammer marks show among the dots, and so do impurities and the ring on a terminal without color. The
  chronicle's page has every word of each entry.
- The flow of heat, the reach of the torch and the water, the names and the keys.

Indexes, arithmetic and the range of temperatures are checked at run time where they aren't proved.
