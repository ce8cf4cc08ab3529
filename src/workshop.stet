// One sheet on the bench: the player's tools, and the passing of time. The same seed and the same
// actions always give the same city.
import random { Rng }
import ./calendar { steps_per_day }
import ./docket { Docket, Notice, Tally }
import ./grid { Side, Spot }
import ./growth
import ./heat { Heat, PerMille }
import ./petitions { Kind }
import ./pinch { Pinch, buried_from }
import ./sheet { Sheet, nobody_returned }
import ./tools { Furnace, Jet, Reach }
import ./town { Town }

const founder_count = 48

const torch_power: PerMille = 60
const water_power: PerMille = 150

// The share of the cells within reach that one pinch of impurities lands on.
const pinch_percent = 5

pub type Workshop {
  pub readonly sheet: Sheet,
  pub readonly temperatures: Heat,
  pub readonly town: Town,
  pub readonly docket: Docket,
  // The latest that added an impurity, until it's final or has been taken back.
  pub readonly pinch: Pinch? = none,
  // The center of every tool.
  pub readonly hand: Spot = grid.middle,
  pub readonly reach: Reach = :medium,
  pub readonly jet: Jet = :off,
  pub readonly furnace: Furnace = :warm,
  steps_today: Size = 0,
  rng: Rng,
}
  // Only the hammer marks metal.
  claim every method except [hammer] {
    every spot in 0..grid.cell_count {
      if @sheet.hammered[spot] { (old @sheet).hammered[spot] }
    }
  }
  // Only time heals a mark. Only time and pinches, thrown or taken back, change a cell.
  claim every method except [hammer, step] { @sheet.hammered == old @sheet.hammered }
  claim every method except [sprinkle, take_back_pinch, step] { @sheet.cells == old @sheet.cells }
  // **Impurities pin.** All but the latest pinch's stay for good.
  claim every method {
    every spot in 0..grid.cell_count {
      if (old self).has_lasting_impurity(spot) { @has_lasting_impurity(spot) }
    }
  }
  claim if @pinch is some(latest) {
    every _, id in latest.owners { id < @sheet.next_id }
  }
  claim every method except [sprinkle, take_back_pinch, step, accept_petition] {
    @pinch == old @pinch
  }
  // **The chronicle is true.**
  claim @town.lives_on(@sheet)
  claim every method { nobody_returned(old @sheet, @sheet) }
  claim every method { town.birthdays_follow(old @town, @town) }
  claim every method { @town.has_recorded(old @town, old @sheet, @sheet) }
  claim every method { (old @town).chronicle.is_prefix_of(@town.chronicle) }
  // **Petitions are fair.** Only time and impurities decide one, and they do so at once.
  claim @docket.is_up_to_date(@sheet)
  claim every method except [step, sprinkle, take_back_pinch, accept_petition, give_up_petition] {
    identical(@docket, old @docket)
  }
  // Each that's accepted ends once in the chronicle, and is tallied as it ends there.
  claim @town.petitions_accepted() == @town.petitions_ended() + Int(@docket.open is not none)
  claim every method except [accept_petition] {
    @town.petitions_accepted() == (old @town).petitions_accepted()
  }
  claim every method { @has_tallied_endings(old self) }
  claim @docket.agrees_with(@town)

spec fn Workshop.has_tallied_endings(self, earlier: Workshop) -> Bool {
  granted = @docket.tally.granted - earlier.docket.tally.granted
  failed = @docket.tally.failed - earlier.docket.tally.failed
  granted == @town.petitions_granted() - earlier.town.petitions_granted()
    and granted + failed == @town.petitions_ended() - earlier.town.petitions_ended()
}

// It isn't the latest pinch's, or else the citizen who had its cell has been lost.
pub spec fn Workshop.has_lasting_impurity(self, spot: Spot) -> Bool {
  @sheet.cells[spot] is :impurity
    and not (@pinch is some(latest)
      and latest.owners.get(spot) is some(id)
      and @sheet.areas.has(id))
}

// **Petitions never change the metal,** nor the tools and the chance that decide its future.
spec fn Workshop.has_same_metal(self, other: Workshop) -> Bool {
  identical(@sheet, other.sheet)
    and identical(@temperatures, other.temperatures)
    and identical(@rng, other.rng)
    and (@hand, @reach, @jet, @furnace) == (other.hand, other.reach, other.jet, other.furnace)
}

// The tools cover a circle around the hand. Its sizes are stated apart from Reach, to check it.
spec fn Workshop.reaches(self, spot: Spot) -> Bool {
  diameter = match @reach {
    :narrow => 5
    :medium => 9
    :wide => 15
  }

  grid.is_in_circle(spot, @hand, diameter)
}

// The tally is of the petitions on earlier sheets.
pub fn Workshop.new(seed: i128, tally: Tally = Tally {}) -> Workshop {
  claim not result.sheet.hammered.has(true)
  claim result.docket.open is none and result.docket.tally == tally
  claim result.pinch is none and result.docket.notice is none

  var rng = random.new(seed)
  sheet = Sheet.cast(founder_count, edit rng)
  town = Town.new(sheet, first_name: rng.below(1000))
  Workshop {
    sheet,
    temperatures: Heat.new(Furnace.warm.degrees),
    town,
    docket: Docket.new(tally),
    rng,
  }
}

pub fn Workshop.within_reach(self) -> List<Spot> {
  claim every spot: Spot { result.has(spot) == @reaches(spot) }

  grid.disc(@hand, @reach.radius)
}

// The hand stops at the sheet's edge.
pub fn Workshop.move_hand(edit self, side: Side, cells: Size) {
  for _ in 0..cells { @hand = grid.neighbor(@hand, side) else return }
}

pub fn Workshop.toggle_jet(edit self, jet: Jet) {
  @jet = if @jet == jet { :off } else { jet }
}

pub fn Workshop.turn_furnace(edit self) { @furnace = @furnace.next }
pub fn Workshop.change_reach(edit self) { @reach = @reach.next }

pub fn Workshop.hammer(edit self) {
  claim every spot in 0..grid.cell_count {
    @sheet.hammered[spot] == ((old @sheet).hammered[spot] or (old self).reaches(spot))
  }

  spots = @within_reach()
  for done, spot in spots {
    invariant every other in 0..grid.cell_count {
      @sheet.hammered[other] == ((old @sheet).hammered[other] or spots[..done].has(other))
    }

    @sheet.hammer(spot)
  }
}

pub fn Workshop.sprinkle(edit self) {
  claim every spot in 0..grid.cell_count {
    @sheet.cells[spot] == (old @sheet).cells[spot]
      or (@sheet.cells[spot] is :impurity and (old self).reaches(spot))
  }

  claim @docket.has_judged(old @docket.open, @sheet, old @docket.tally)
  claim @docket.has_announced(old @docket.open, @sheet, old @docket.notice)

  // A pinch that adds no impurity doesn't count. Any other is now the one to take back.
  claim if @sheet.cells == old @sheet.cells {
    @pinch == old @pinch
  } else {
    @pinch is some(latest) and latest.steps_run == 0 and every spot in 0..grid.cell_count {
      latest.owners.get(spot) == buried_from(old @sheet, @sheet, spot)
    }
  }

  before = copy @sheet
  spots = @within_reach()
  for spot in @rng.sample(spots, (spots.size * pinch_percent).ceil_div(100)) {
    // This spares the prover a long search.
    invariant every other in 0..grid.cell_count {
      @sheet.cells[other] == before.cells[other] or spots.has(other)
    }

    @sheet.add_impurity(spot)
  }

  if Pinch.between(before, @sheet) is some(thrown) { @pinch = thrown }
  @town.observe(before, @sheet)
  @docket.judge(@sheet, edit @town)
}

// The sheet with only those impurities that can never be taken back. It may be better than anything
// that u can give now, and is only for judging whether there's hope.
pub fn Workshop.best_case_sheet(self) -> Sheet {
  claim every spot in 0..grid.cell_count {
    (result.cells[spot] is :impurity) == @has_lasting_impurity(spot)
  }

  if @pinch is some(latest) { @sheet.best_case(latest.owners) } else { @sheet }
}

// The sheet that u leaves, if it's pressed now.
pub fn Workshop.taken_back_sheet(self) -> Sheet {
  if @pinch is some(latest) { latest.taken_back(@sheet) } else { @sheet }
}

// How many of the latest pinch's cells could go back now.
pub fn Workshop.cells_to_take_back(self) -> Int {
  @sheet.impurities - @taken_back_sheet().impurities
}

// Does nothing unless some cell can go back.
pub fn Workshop.take_back_pinch(edit self) {
  claim if old @pinch is some(latest) {
    latest.was_taken_back(old @sheet, @sheet)
  } else {
    @sheet.cells == old @sheet.cells
  }

  claim identical(@sheet, (old self).taken_back_sheet())

  // It's taken back only once.
  claim @pinch == if @sheet.cells == old @sheet.cells { old @pinch } else { none }
  claim @docket.has_judged(old @docket.open, @sheet, old @docket.tally)
  claim @docket.has_announced(old @docket.open, @sheet, old @docket.notice)

  // The day, the heat and the tools stay as they are. It's news only if it decides a petition.
  claim identical(self, Workshop {
    ..old self,
    sheet: @sheet,
    pinch: @pinch,
    town: @town,
    docket: @docket,
  })

  claim @town.today == old @town.today
  claim if @docket.open == old @docket.open { @town.chronicle == old @town.chronicle }

  restored = @taken_back_sheet()
  if restored.cells == @sheet.cells { return }
  @sheet = restored
  @pinch = none
  @docket.judge(@sheet, edit @town)
}

pub fn Workshop.record_delivery(edit self, piece: Str) { @town.record_delivery(piece) }

pub fn Workshop.accept_petition(edit self, kind: Kind) {
  claim @has_same_metal(old self) and @docket.tally == old @docket.tally
  claim if (old @docket).open is not none { @docket.open == old @docket.open }

  // Its days and its impurities count from now.
  claim if (old @docket).open is none and @docket.open is some(attempt) {
    attempt.petition.kind == kind
      and attempt.steps_run == 0
      and attempt.steps_endured == 0
      and attempt.impurities_at_start == @sheet.impurities
  }

  // Accepting makes the pinch final, so a petition never has more than its 24 to spare.
  claim @pinch == if @docket.open == old @docket.open { old @pinch } else { none }
  claim @docket.notice == if @docket.open == old @docket.open { old @docket.notice } else { none }

  if @docket.open is not none { return }
  @docket.accept(kind, @sheet, edit @town)
  if @docket.open is not none { @pinch = none }
}

pub fn Workshop.give_up_petition(edit self) {
  claim @has_same_metal(old self)
  claim @docket.open is none and @docket.tally.granted == old @docket.tally.granted
  claim if (old @docket).open is some(attempt) {
    @docket.notice == Notice { petition: attempt.petition, outcome: :given_up }
  } else {
    @docket.notice == old @docket.notice
  }

  @docket.give_up(edit @town)
}

pub fn Workshop.step(edit self) {
  // **No grain jumps.**
  claim every spot in 0..grid.cell_count {
    growth.stayed_or_joined(old @sheet, @sheet, @temperatures, spot)
      or growth.stayed_or_was_born(old @sheet, @sheet, @temperatures, spot)
  }

  // A mark stays until warmth heals it.
  claim every spot in 0..grid.cell_count {
    growth.kept_mark_or_healed(old @sheet, @sheet, @temperatures, spot)
  }

  // Impurities never move, vanish or appear by themselves.
  claim every spot in 0..grid.cell_count {
    (@sheet.cells[spot] is :impurity) == ((old @sheet).cells[spot] is :impurity)
  }

  claim @docket.has_judged(
    (old @docket).open?.after_step(@furnace, @jet),
    @sheet,
    old @docket.tally,
  )

  claim @docket.has_announced(
    (old @docket).open?.after_step(@furnace, @jet),
    @sheet,
    (old @docket).notice?.after_step(),
  )

  claim @pinch == (old @pinch)?.after_step()

  match @jet {
    :off => {}
    :torch => @temperatures.expose(@within_reach(), heat.flame, torch_power)
    :water => @temperatures.expose(@within_reach(), heat.room, water_power)
  }

  @temperatures.step(@furnace.degrees)

  // Births come last, so that the town sees every grain before it can be absorbed.
  before = copy @sheet
  growth.shift_borders(edit @sheet, @temperatures, edit @rng)
  growth.recrystallize(edit @sheet, @temperatures, edit @rng)
  @town.observe(before, @sheet)

  @pinch = @pinch?.after_step()
  @docket.count_step(@furnace, @jet)
  @docket.judge(@sheet, edit @town)

  @steps_today = (@steps_today + 1) % steps_per_day
  if @steps_today == 0 { @town.start_next_day() }
}
