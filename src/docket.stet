// The petition that's open, and the record of those that have ended. This module only reads the
// sheet.
import ./calendar
import ./petitions { Attempt, Kind, Outcome, Petition }
import ./sheet { GrainId, Sheet }
import ./tools { Furnace, Jet }
import ./town { Town }

const days_of_notice = 5

pub data Tally { granted: Size = 0, failed: Size = 0 }

// How a petition ended, and how long ago.
pub data Notice { petition: Petition, outcome: Outcome, steps_run: Size = 0 }

// It's none once the notice has had its time.
pub fn Notice.after_step(self) -> Notice? {
  claim (result is none) == (@steps_run + 1 >= 5 * 60)
  claim if result is some(later) {
    (later.petition, later.outcome) == (@petition, @outcome) and later.steps_run == @steps_run + 1
  }

  Notice { ..self, steps_run: try calendar.count_step(@steps_run, days_of_notice) }
}

pub type Docket {
  pub readonly open: Attempt? = none,
  // Of the latest petition to end, for a few days or until another is accepted.
  pub readonly notice: Notice? = none,
  pub readonly tally: Tally,
  // Everyone who has been named in an accepted petition.
  pub readonly named: Set<GrainId> = Set(),
}
  // A notice takes the card's place.
  claim @open is none or @notice is none

// **A notice is true of the latest petition to end.**
pub spec fn Docket.agrees_with(self, town: Town) -> Bool {
  if @notice is some(notice) {
    town.latest_ending() == :petition_ended(notice.petition, notice.outcome)
  } else {
    true
  }
}

// No petition stays open once it has been won, or has failed.
pub spec fn Docket.is_up_to_date(self, sheet: Sheet) -> Bool {
  if @open is some(attempt) {
    not attempt.is_won(sheet) and not attempt.is_failed(sheet)
  } else {
    true
  }
}

// Since the `earlier` tally, the attempt has been granted exactly if it's won, and has failed
// exactly if it had to. Otherwise it's the one that's open.
pub spec fn Docket.has_judged(self, attempt: Attempt?, sheet: Sheet, earlier: Tally) -> Bool {
  is_won = attempt is some(judged) and judged.is_won(sheet)
  is_failed = attempt is some(judged) and judged.is_failed(sheet)
  @tally.granted == earlier.granted + Int(is_won)
    and @tally.failed == earlier.failed + Int(is_failed)
    and if is_won or is_failed { @open is none } else { @open == attempt }
}

// If the attempt is decided, there's a fresh notice of how. Otherwise the notice is `standing`.
pub spec fn Docket.has_announced(self, attempt: Attempt?, sheet: Sheet, standing: Notice?) -> Bool {
  if attempt is some(judged) and judged.outcome(sheet) is some(outcome) {
    @notice == Notice { petition: judged.petition, outcome }
  } else {
    @notice == standing
  }
}

pub fn Docket.new(tally: Tally) -> Docket { Docket { tally } }

pub fn Docket.on_offer(self, sheet: Sheet) -> List<Petition> {
  // No petition is won or failed before the player has had a chance to act.
  claim every petition in result {
    attempt = Attempt { petition, impurities_at_start: sheet.impurities }
    not attempt.is_won(sheet) and not attempt.is_failed(sheet)
  }

  if @open is not none { return [] }
  askers = petitions.who_can_ask(sheet, @named)

  // Ambition's citizen always has a rival to overtake.
  prove if askers.size >= 2 {
    sheet.areas.has(askers[0]) and sheet.outranks(askers[0], askers[askers.size / 2])
  }

  petitions.brought_by(askers)
}

// Does nothing unless that kind is on offer.
pub fn Docket.accept(edit self, kind: Kind, sheet: Sheet, edit town: Town) {
  offers = @on_offer(sheet)
  petition = offers.first_where(offer => offer.kind == kind) else return
  @named.extend(petition.citizens)
  @open = Attempt { petition, impurities_at_start: sheet.impurities }
  @notice = none
  town.record_petition(petition)
}

pub fn Docket.count_step(edit self, furnace: Furnace, jet: Jet) {
  @open = @open?.after_step(furnace, jet)
  @notice = @notice?.after_step()
}

// Ends the open petition, if it has been decided.
pub fn Docket.judge(edit self, sheet: Sheet, edit town: Town) {
  claim @has_judged(old @open, sheet, old @tally)
  claim @has_announced(old @open, sheet, old @notice)
  claim if (old self).agrees_with(old town) { @agrees_with(town) }

  if @open?.outcome(sheet) is some(outcome) { @end(outcome, edit town) }
}

pub fn Docket.give_up(edit self, edit town: Town) { @end(:given_up, edit town) }

// Does nothing unless a petition is open.
fn Docket.end(edit self, outcome: Outcome, edit town: Town) {
  attempt = @open.take() else return
  if outcome is :granted { @tally.granted += 1 } else { @tally.failed += 1 }
  @notice = Notice { petition: attempt.petition, outcome }
  town.record_outcome(attempt.petition, outcome)
}
