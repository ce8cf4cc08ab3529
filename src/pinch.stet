// A pinch of impurities that has been thrown, and how it's taken back.
import ./calendar
import ./grid { Spot, cell_count }
import ./sheet { GrainId, Sheet }

pub const days_to_take_back = 5

pub data Pinch {
  // Who had each cell that it turned into an impurity.
  owners: Map<Spot, GrainId>,
  steps_run: Size = 0,
}

// It's none if the pinch added no impurity.
pub fn Pinch.between(before: Sheet, after: Sheet) -> Pinch? {
  claim (result is none) == every spot in 0..cell_count { buried_from(before, after, spot) is none }
  claim if result is some(pinch) {
    pinch.steps_run == 0
      and every spot in 0..cell_count { pinch.owners.get(spot) == buried_from(before, after, spot) }
  }

  claim if result is some(pinch) {
    every _, id in pinch.owners { id < before.next_id }
  }

  var owners = Map<Spot, GrainId>()
  for spot in 0..cell_count {
    invariant every _, id in owners { id < before.next_id }
    invariant every other in 0..cell_count {
      owners.get(other) == if other < spot { buried_from(before, after, other) } else { none }
    }

    if before.cells[spot] is :metal(id) and after.cells[spot] is :impurity { owners[spot] = id }
  }

  if owners.is_empty() { none } else { Pinch { owners } }
}

// Who had the cell, if it has become an impurity.
pub spec fn buried_from(before: Sheet, after: Sheet, spot: Spot) -> GrainId? {
  if after.cells[spot] is :impurity and before.cells[spot] is :metal(id) { id } else { none }
}

// It's none once the pinch is final.
pub fn Pinch.after_step(self) -> Pinch? {
  claim (result is none) == (@steps_run + 1 >= 5 * 60)
  claim if result is some(later) {
    later.owners == @owners and later.steps_run == @steps_run + 1
  }

  Pinch { ..self, steps_run: try calendar.count_step(@steps_run, days_to_take_back) }
}

// Each cell is as it was, or else it's one of this pinch's impurities, and has gone back to the
// citizen who had it. Any that remain have no such citizen beside them.
pub spec fn Pinch.was_taken_back(self, before: Sheet, after: Sheet) -> Bool {
  every spot in 0..cell_count {
    @stayed_or_went_back(before, after, spot)
      and if @owners.get(spot) is some(id) and after.cells[spot] is :impurity {
        not after.has_grain_beside(spot, id)
      } else {
        true
      }
  }
}

spec fn Pinch.stayed_or_went_back(self, before: Sheet, after: Sheet, spot: Spot) -> Bool {
  after.cells[spot] == before.cells[spot]
    or (before.cells[spot] is :impurity
      and @owners.get(spot) is some(id)
      and after.cells[spot] == :metal(id)
      and after.has_grain_beside(spot, id))
}

// What u makes of a sheet. **No grain jumps, and nobody who is lost comes back,** so a cell stays
// an impurity unless its citizen is beside it.
pub fn Pinch.taken_back(self, take sheet: Sheet) -> Sheet {
  claim @was_taken_back(old sheet, result)
  claim result.hammered == old sheet.hammered and result.next_id == old sheet.next_id
  claim every id: GrainId { result.areas.has(id) == (old sheet).areas.has(id) }
  claim if result.cells == old sheet.cells { identical(result, old sheet) }

  // A cell that goes back can put its citizen beside another, so each search starts afresh.
  while @next_to_go_back(sheet) is some((spot, id)) {
    invariant every other in 0..cell_count { @stayed_or_went_back(old sheet, sheet, other) }

    sheet.remove_impurity(spot, id)
  }

  sheet
}

fn Pinch.next_to_go_back(self, sheet: Sheet) -> (Spot, GrainId)? {
  for spot, id in @owners {
    if sheet.cells[spot] is :impurity and sheet.is_beside(spot, id) { return (spot, id) }
  }

  none
}
