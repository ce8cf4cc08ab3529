// How the sheet evolves: warm borders shift to shorten themselves, and hammered metal breaks into
// fresh grains. This is a Monte Carlo Potts model with a temperature for each cell.
import random { Rng }
import ./grid { Side, Spot, cell_count }
import ./heat { Degrees, Heat }
import ./sheet { GrainId, Sheet, nobody_returned }

// Below this temperature, metal is cold and doesn't change.
pub const waking_point = 300

// The length of border between a cell and each of the eight around it, as (dx, dy, length). The
// diagonals count so that a slanting border measures about the same as a level one.
const contacts = [
  (-1, -1, 2),
  (0, -1, 3),
  (1, -1, 2),
  (-1, 0, 3),
  (1, 0, 3),
  (-1, 1, 2),
  (0, 1, 3),
  (1, 1, 2),
]

// Under the torch, a move that adds this much border is e times less likely than one that adds
// none.
const flame_agitation = 1.5

// The chance that a hammered cell heals in one step under the torch.
const flame_healing = 0.02

// A fresh grain needs this many hammered cells, of the nine around where it starts.
const smallest_newborn = 5

pub fn is_cold(degrees: Degrees) -> Bool { degrees < waking_point }

// Rises from just above 0 at the waking point to 1 under the torch.
pub fn warmth(degrees: Degrees) -> F64 {
  require not is_cold(degrees)

  F64(degrees - waking_point + 1) / F64(heat.flame - waking_point + 1)
}

// The chance that a warm cell makes a move which adds this much border, or if negative, removes it.
fn join_chance(degrees: Degrees, added_length: Int) -> F64 {
  mobility = warmth(degrees).powi(2)
  agitation = flame_agitation * F64(degrees) / F64(heat.flame)
  if added_length <= 0 { mobility } else { mobility * (-F64(added_length) / agitation).exp() }
}

// How much longer the borders would get if a cell moved from one grain to another. There's no
// border against an impurity, so a border that leaves one gets longer, and that's what pins it.
fn added_length(sheet: Sheet, spot: Spot, from: GrainId, to: GrainId) -> Int {
  contacts.sum(((dx, dy, length)) => {
    other = grid.offset(spot, dx, dy) else return 0
    grain = sheet.grain_at(other)
    if grain == from { length } else if grain == to { -length } else { 0 }
  })
}

// A cell is as it was, or else it's warm metal that has joined a grain which was beside it.
pub spec fn stayed_or_joined(before: Sheet, after: Sheet, temperatures: Heat, spot: Spot) -> Bool {
  after.cells[spot] == before.cells[spot]
    or (temperatures.at(spot) >= 300
      and before.cells[spot] is :metal(_)
      and after.cells[spot] is :metal(_)
      and any side: Side {
        grid.neighbor(spot, side) is some(other) and before.cells[other] == after.cells[spot]
      })
}

// Offers random cells the chance to join a neighbor, about once each.
pub fn shift_borders(edit sheet: Sheet, temperatures: Heat, edit rng: Rng) {
  claim every spot in 0..cell_count { stayed_or_joined(old sheet, sheet, temperatures, spot) }
  claim sheet.hammered == old sheet.hammered and sheet.next_id == old sheet.next_id
  claim nobody_returned(old sheet, sheet)

  before = copy sheet.cells
  for _ in 0..cell_count {
    spot = rng.below(cell_count)
    degrees = temperatures.at(spot)
    if is_cold(degrees) { continue }

    side = Side.all[rng.below(Side.all.size)]
    other = grid.neighbor(spot, side) else continue
    from = sheet.grain_at(spot) else continue
    to = sheet.grain_at(other) else continue

    // A cell that has just moved can't recruit yet, so no border advances two cells in one step.
    if to == from or sheet.cells[other] != before[other] { continue }
    if rng.chance(join_chance(degrees, added_length(sheet, spot, from, to))) {
      sheet.join(spot, side)
    }
  }
}

// A cell is as it was, or else it was warm, hammered metal and now belongs to a grain that's new.
pub spec fn stayed_or_was_born(
  before: Sheet,
  after: Sheet,
  temperatures: Heat,
  spot: Spot,
) -> Bool {
  after.cells[spot] == before.cells[spot]
    or (temperatures.at(spot) >= 300
      and before.hammered[spot]
      and before.cells[spot] is :metal(_)
      and after.cells[spot] is :metal(id)
      and id >= before.next_id)
}

// A cell's hammer mark, or its lack of one, is as it was, unless warmth has healed it.
pub spec fn kept_mark_or_healed(
  before: Sheet,
  after: Sheet,
  temperatures: Heat,
  spot: Spot,
) -> Bool {
  after.hammered[spot] == before.hammered[spot]
    or (temperatures.at(spot) >= 300 and not after.hammered[spot])
}

// Lets warm, hammered metal heal. Where there's enough of it together, it heals as a fresh grain.
pub fn recrystallize(edit sheet: Sheet, temperatures: Heat, edit rng: Rng) {
  claim every spot in 0..cell_count { stayed_or_was_born(old sheet, sheet, temperatures, spot) }
  claim every spot in 0..cell_count { kept_mark_or_healed(old sheet, sheet, temperatures, spot) }
  claim nobody_returned(old sheet, sheet)

  for center in 0..cell_count {
    invariant sheet.next_id >= old sheet.next_id
    invariant every spot in 0..cell_count {
      if sheet.is_hammered_metal(spot) { (old sheet).is_hammered_metal(spot) }
    }

    degrees = temperatures.at(center)
    if not sheet.is_hammered_metal(center) or is_cold(degrees) { continue }
    if not rng.chance(flame_healing * warmth(degrees)) { continue }

    cradle = grid.disc(center, 1)
      .filter(spot => sheet.is_hammered_metal(spot) and not is_cold(temperatures.at(spot)))
    if cradle.size >= smallest_newborn { sheet.give_birth(cradle) } else { sheet.heal(center) }
  }
}
