# The City of Crystals

A game for the terminal. Metal is made of tiny crystals called grains, and here each is a citizen
with a name and a color. Warm borders shift to shorten themselves, so large citizens absorb small
ones. Heat, cool and hammer the sheet to fill six commissions, for fine edges and enormous crystals,
while the town chronicle records births, lost neighbors and the oldest survivor.

    stet build
    tmp/main            # a new city
    tmp/main --seed 1   # the same founders each time

It's meant for a terminal of at least 80 by 24 with 256 colors. With fewer colors, it draws outlines.

| Key | What it does |
|-|-|
| arrows, or `w` `a` `s` `d` | Move your hand |
| `t`, `c` | Turn the torch or the cooling water on or off |
| `h` | Hammer. Fresh grains are born there once it's warm |
| `i` | Sprinkle impurities, which pin borders |
| `r` | Change the tools' reach |
| `f` | Turn the furnace under the whole sheet: warm, hot or off |
| Enter | Deliver the commission, once the whole sheet is cold |
| Tab | Read the chronicle and the census |
| `p`, `n`, `?`, `q` | Pause, start a new sheet, get help, quit |

An edge is the four rows or columns along one side, and a cell there is fine if its grain has at most
20 cells. The patrons come in this order, and each asks for at least this much:

| Piece | Fine edges | One crystal |
|-|-|-|
| Knife | 60% of the bottom | |
| Gem | | 40% of the sheet |
| Sword | 70% of the top, and 70% of the bottom | |
| Turbine | | 75% |
| Chisel | 75% of the right | 70% |
| Mirror | | 97% |

For the first commission, hammer along the dotted bottom edge. When the bar turns green, press `f`
twice to turn the furnace off, and press Enter once the sheet has cooled.

## What's proved
- The grains' areas and the impurities always add up to the whole sheet, and each area is a true
  count of that grain's cells.
- In each step of time, a cell stays as it is, joins a grain that was beside it, or is hammered metal
  that becomes part of a new grain. The hammer and the sprinkler give no cell to any grain.
- The passing of time never changes the grain of a cell below 300°C, never moves, adds or removes an
  impurity, and never brings back a lost grain.
- A commission is accepted exactly when all its wishes are granted and every cell is cold. A wish for
  an enormous crystal is granted exactly when some grain has that share of the cells. Measuring a
  fine edge is only tested.

## What's only tested
- Hotter borders move more readily and prefer to shorten, large grains absorb small ones, warm
  hammered metal gives birth, and impurities hold borders back.
- The chronicle records each birth and loss once, and names the right oldest survivor.
- All six commissions can be delivered from one sheet. A simple player does it on three seeds.
- The flow of heat, the names, the keys and the screen.

Indexes, arithmetic and the range of temperatures are checked at run time where they aren't proved.
