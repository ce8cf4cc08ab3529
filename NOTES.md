# Notes

## Open questions
- SPEC.md says that heat and border length govern which grain a cell joins. In real metal, hammering
  also pushes borders along. Here it doesn't: it only lets fresh grains be born.
- SPEC.md gives no way to remove an impurity, so they stay for good, and the player can start a
  fresh sheet.
- SPEC.md doesn't ask for saving, so a city lasts until the program ends.

## Rules that must always hold
1. **Nothing goes missing.** The grains' areas and the impurities add up to the whole sheet.
2. **No grain jumps.** A cell joins only a grain beside it, unless a new grain is born there, and
   that happens only in hammered metal.
3. **Heat and border length decide.** Cold metal never changes. A hotter border moves more readily,
   and prefers the move that shortens it.
4. **Impurities pin.** They never move or vanish, and they hold borders back.
5. **The chronicle is true.** Each birth and each loss is recorded once, nobody who is lost comes
   back, and nobody alive is older than the oldest survivor.
6. **Commissions are fair.** Work is accepted exactly when it's what was asked for.
