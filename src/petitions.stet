// Who asks the player for help, and how a petition is judged. This module only reads the sheet.
import ./calendar { steps_per_day }
import ./sheet { GrainId, Sheet }
import ./tools { Furnace, Jet }

// A citizen needs more cells than this to ask.
pub const too_small_to_ask = 20

// Nobody asks unless this many can.
pub const quorum = 5

pub const days_to_endure = 30
pub const days_allowed = 60
pub const impurities_allowed = 24

pub table Kind | title: Str {
  shelter      | "Shelter"
  wall         | "Wall"
  ambition     | "Ambition"
}

pub data Petition { kind: Kind, citizens: List<GrainId> }

// In the census's order. Those in `named` have been in an accepted petition.
pub fn who_can_ask(sheet: Sheet, named: Set<GrainId>) -> List<GrainId> {
  claim every id: GrainId {
    result.has(id) == (sheet.area(id) > 20 and not named.has(id))
  }

  claim every later in 0..result.size {
    every earlier in 0..later { sheet.outranks(result[earlier], result[later]) }
  }

  sheet.ranking().filter(id => sheet.area(id) > too_small_to_ask and not named.has(id))
}

pub fn brought_by(askers: [GrainId]) -> List<Petition> {
  if askers.size < quorum { return [] }
  [
    Petition { kind: :shelter, citizens: askers.last_items(3) },
    Petition { kind: :wall, citizens: askers.last_items(1) },
    Petition { kind: :ambition, citizens: [askers[askers.size / 2]] },
  ]
}

pub type Outcome = granted | lost(citizen: GrainId) | too_many_impurities | out_of_time | given_up

// A petition that has been accepted, and how far it has come. Time is counted in steps, so that
// fractions of a day are exact.
pub data Attempt {
  petition: Petition,
  impurities_at_start: Int,
  steps_run: Size = 0,
  // On end, in the conditions that Shelter or Wall asks for.
  steps_endured: Size = 0,
}

// The spec functions have their own numbers, so that a slip in a constant can't change them too.
spec fn Attempt.is_within_limits(self, sheet: Sheet) -> Bool {
  sheet.impurities <= @impurities_at_start + 24
    and every id in @petition.citizens { sheet.areas.has(id) }
}

spec fn Attempt.has_its_wish(self, sheet: Sheet) -> Bool {
  match @petition.kind {
    :shelter | :wall => @steps_endured >= 30 * steps_per_day
    :ambition => every id in @petition.citizens {
      every other, area in sheet.areas { @petition.citizens.has(other) or area < sheet.area(id) }
    }
  }
}

pub spec fn Attempt.is_won(self, sheet: Sheet) -> Bool {
  @is_within_limits(sheet) and @has_its_wish(sheet)
}

pub spec fn Attempt.is_failed(self, sheet: Sheet) -> Bool {
  not @is_within_limits(sheet) or (@steps_run >= 60 * steps_per_day and not @has_its_wish(sheet))
}

// Why the 30 days wouldn't count.
pub type Hindrance = furnace_not_hot | water_on

pub table hindrance(kind: Kind, furnace: Furnace, jet: Jet) -> Hindrance? {
  :ambition | _             | _      => none
  _         | :off or :warm | _      => :furnace_not_hot
  :wall     | :hot          | :water => :water_on
  _         | :hot          | _      => none
}

pub fn Attempt.after_step(self, furnace: Furnace, jet: Jet) -> Attempt {
  claim result.petition == @petition and result.impurities_at_start == @impurities_at_start
  claim result.steps_run == @steps_run + 1
  claim if furnace is :off | :warm or (@petition.kind is :wall and jet is :water) {
    result.steps_endured == 0
  } else {
    result.steps_endured == @steps_endured + 1
  }

  // The card has a reason to give exactly when the 30 days start again.
  claim if @petition.kind is :shelter | :wall {
    (result.steps_endured == 0) == (hindrance(@petition.kind, furnace, jet) is not none)
  }

  // Too late is for good, and it never becomes too late while the days count.
  claim if @is_too_late() { result.is_too_late() }
  claim if result.steps_endured > 0 { result.is_too_late() == @is_too_late() }

  counts = furnace is :hot and (@petition.kind is not :wall or jet is not :water)
  Attempt {
    ..self,
    steps_run: @steps_run + 1,
    steps_endured: if counts { @steps_endured + 1 } else { 0 },
  }
}

// Rounded down.
pub fn Attempt.days_endured(self) -> Int { @steps_endured / steps_per_day }

// Rounded up.
pub fn Attempt.days_left(self) -> Int { days_allowed - @steps_run / steps_per_day }

// The days left can't hold the rest of the 30, fractions included.
pub fn Attempt.is_too_late(self) -> Bool {
  claim result
    == (@petition.kind is :shelter | :wall
      and 30 * steps_per_day - @steps_endured > 60 * steps_per_day - @steps_run)

  steps_needed = days_to_endure * steps_per_day - @steps_endured
  steps_left = days_allowed * steps_per_day - @steps_run
  @petition.kind is not :ambition and steps_needed > steps_left
}

pub fn Attempt.spare_impurities(self, sheet: Sheet) -> Int {
  impurities_allowed - (sheet.impurities - @impurities_at_start)
}

// The largest citizen that it doesn't name, taking the elder on a tie.
pub fn Petition.largest_rival(self, sheet: Sheet) -> GrainId? {
  sheet.areas.keys().filter(id => not @citizens.has(id)).min_by(id => (-sheet.area(id), id))
}

fn Attempt.is_wish_met(self, sheet: Sheet) -> Bool {
  claim result == @has_its_wish(sheet)

  match @petition.kind {
    :shelter | :wall => @days_endured() >= days_to_endure
    :ambition => {
      rival = @petition.largest_rival(sheet) else return true
      @petition.citizens.all(id => sheet.area(id) > sheet.area(rival))
    }
  }
}

// It's none while the petition stays open.
pub fn Attempt.outcome(self, sheet: Sheet) -> Outcome? {
  claim (result == :granted) == @is_won(sheet)
  claim (result is none) == not (@is_won(sheet) or @is_failed(sheet))

  // Nobody is told to give up a petition that's then granted, or urged on until its time runs out.
  claim if @petition.kind is :shelter | :wall and @steps_run <= 60 * steps_per_day {
    if @is_too_late() { result != :granted } else { result != :out_of_time }
  }

  // The reason that's given is true.
  claim match result {
    some(:lost(id)) => @petition.citizens.has(id) and not sheet.areas.has(id)
    some(:too_many_impurities) => sheet.impurities > @impurities_at_start + 24
    some(:out_of_time) => @steps_run >= 60 * steps_per_day
    some(:given_up) => false
    some(:granted) | none => true
  }

  if @petition.citizens.first_where(id => sheet.area(id) == 0) is some(id) { return :lost(id) }
  if @spare_impurities(sheet) < 0 { return :too_many_impurities }
  if @is_wish_met(sheet) { return :granted }
  if @days_left() <= 0 { :out_of_time } else { none }
}
