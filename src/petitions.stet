// Who asks the player for help, and how a petition is judged. This module only reads the sheet.
import ./sheet { GrainId, Sheet }

// A citizen needs more cells than this to ask.
pub const too_small_to_ask = 20

// Nobody asks unless this many can.
pub const quorum = 5

pub table Kind | title: Str {
  shelter      | "Shelter"
  wall         | "Wall"
  ambition     | "Ambition"
}

pub data Petition { kind: Kind, citizens: List<GrainId> }

// In the census's order. Those in `named` have been in an accepted petition.
pub fn who_can_ask(sheet: Sheet, named: Set<GrainId>) -> List<GrainId> {
  sheet.ranking().filter(id => sheet.area(id) > too_small_to_ask and not named.has(id))
}

pub fn brought_by(askers: [GrainId]) -> List<Petition> {
  if askers.size < quorum { return [] }
  [
    Petition { kind: :shelter, citizens: askers.last_items(3) },
    Petition { kind: :wall, citizens: askers.last_items(1) },
    Petition { kind: :ambition, citizens: [askers[askers.size / 2]] },
  ]
}
