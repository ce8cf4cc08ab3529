// The petition that's open, and the record of those that have ended. This module only reads the
// sheet.
import ./petitions { Attempt, Kind, Outcome, Petition }
import ./sheet { GrainId, Sheet }
import ./town { Town }
import ./workshop { Furnace, Jet }

pub data Tally { granted: Size = 0, failed: Size = 0 }

pub type Docket {
  pub readonly open: Attempt? = none,
  pub readonly tally: Tally,
  // Everyone who has been named in an accepted petition.
  pub readonly named: Set<GrainId> = Set(),
}

pub fn Docket.new(tally: Tally) -> Docket { Docket { tally } }

pub fn Docket.on_offer(self, sheet: Sheet) -> List<Petition> {
  if @open is not none { return [] }
  petitions.brought_by(petitions.who_can_ask(sheet, @named))
}

// Does nothing unless that kind is on offer.
pub fn Docket.accept(edit self, kind: Kind, sheet: Sheet, edit town: Town) {
  offers = @on_offer(sheet)
  petition = offers.first_where(offer => offer.kind == kind) else return
  @named.extend(petition.citizens)
  @open = Attempt { petition, impurities_at_start: sheet.impurities }
  town.record_petition(petition)
}

pub fn Docket.count_step(edit self, furnace: Furnace, jet: Jet) {
  @open = @open?.after_step(furnace, jet)
}

// Ends the open petition, if it has been decided.
pub fn Docket.judge(edit self, sheet: Sheet, edit town: Town) {
  if @open?.outcome(sheet) is some(outcome) { @end(outcome, edit town) }
}

pub fn Docket.give_up(edit self, edit town: Town) { @end(:given_up, edit town) }

// Does nothing unless a petition is open.
fn Docket.end(edit self, outcome: Outcome, edit town: Town) {
  attempt = @open.take() else return
  if outcome is :granted { @tally.granted += 1 } else { @tally.failed += 1 }
  town.record_outcome(attempt.petition, outcome)
}
