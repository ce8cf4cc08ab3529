// A slow model of the rules for petitions and for taking back a pinch, which watches the same game
// played with no petitions. It counts the cells itself, and remembers every step.
import ./app { App }
import ./grid { Spot }
import ./helpers { move_to }
import ./petitions { Kind, Outcome, Petition }
import ./sheet { Cell }
import ./tools { Jet }
import ./town { Event }
import ./workshop { Workshop }

type Witness {
  // Of this sheet's petitions.
  events: List<Event> = [],
  // Of every sheet's.
  outcomes: List<Outcome> = [],
  impurities_at_start: Int = 0,
  // Whether each step since accepting counts toward the 30 days.
  steps: List<Bool> = [],
  steps_since_ending: Int = 0,
  // What the latest pinch's cells were before it. It's empty once the pinch is final.
  pinched: List<(Spot, Cell)> = [],
  steps_since_pinch: Int = 0,
}

fn areas_of(shop: Workshop) -> List<Int> {
  var areas = List.filled(shop.sheet.next_id, 0)
  for cell in shop.sheet.cells {
    if cell is :metal(id) { areas[id] += 1 }
  }

  areas
}

fn Witness.open(self) -> Petition? {
  if @events.last() is some(:petition_accepted(petition)) { petition } else { none }
}

fn Witness.accept(edit self, kind: Kind, shop: Workshop) {
  areas = areas_of(shop)
  askers = List
    .filled_by(areas.size, id => Size(id))
    .filter(id => areas[id] > 20)
    .filter(
      id => not @events.any(
        event => event is :petition_accepted(earlier) and earlier.citizens.has(id)
      )
    )
    .sorted_by(id => -areas[id])
  if @open() is not none or askers.size < 5 { return }

  (first, count) = match kind {
    :shelter => (askers.size - 3, 3)
    :wall => (askers.size - 1, 1)
    :ambition => (askers.size / 2, 1)
  }

  @events.push(:petition_accepted(Petition { kind, citizens: askers[first..first + count] }))
  @impurities_at_start = 1872 - areas.sum()
  @steps = []
  @pinched = []
}

fn Witness.end(edit self, outcome: Outcome) {
  petition = @open() else return
  @events.push(:petition_ended(petition, outcome))
  @outcomes.push(outcome)
  @steps_since_ending = 0
}

// The ending that the player should be told of.
fn Witness.notice(self) -> Event? {
  if @open() is none and @steps_since_ending < 300 { @events.last() } else { none }
}

fn Witness.look_at(edit self, shop: Workshop) {
  petition = @open() else return
  areas = areas_of(shop)
  is_met = if petition.kind is :ambition {
    areas.count(area => area >= areas[petition.citizens[0]]) == 1
  } else {
    @steps.last_items(1800).count(counts => counts) == 1800
  }

  if petition.citizens.first_where(id => areas[id] == 0) is some(id) {
    @end(:lost(id))
  } else if 1872 - areas.sum() - @impurities_at_start > 24 {
    @end(:too_many_impurities)
  } else if is_met {
    @end(:granted)
  } else if @steps.size == 3600 {
    @end(:out_of_time)
  }
}

fn Witness.see_pinch(edit self, before: [Cell], after: [Cell]) {
  changed = grid.spots().filter(spot => before[spot] != after[spot])
  if changed.is_empty() { return }
  @pinched = changed.map(spot => (spot, before[spot]))
  @steps_since_pinch = 0
}

// Each citizen spreads back over what it had, a cell at a time, by shared sides.
fn Witness.taken_back(self, take cells: List<Cell>) -> List<Cell> {
  if @steps_since_pinch >= 300 { return cells }
  for _ in @pinched {
    for (spot, owner) in @pinched {
      beside = grid.spots().filter(other => grid.distance_squared(spot, other) == 1)
      if beside.any(other => cells[other] == owner) { cells[spot] = owner }
    }
  }

  cells
}

type Steps = Int where 0 <= it <= 300
type Pinches = Int where 1 <= it <= 8

type Action =
  | accept(Kind)
  | give_up
  | melt
  | furnace
  | jet(Jet)
  | hammer(Spot)
  | sprinkle(Spot, Pinches)
  | take_back
  | wait(Steps)

type Twins { game: App, unasked: App, witness: Witness = Witness {} }

fn Twins.both(edit self, change: fn(edit App)) {
  change(edit @game)
  change(edit @unasked)
  @witness.look_at(@unasked.shop)
  @check_docket()
}

fn Twins.check_docket(self) {
  docket = @game.shop.docket
  expect docket.open?.petition == @witness.open()
  expect docket.notice.map(notice => Event.petition_ended(notice.petition, notice.outcome))
    == @witness.notice()
}

// Accepting a petition makes a pinch final, so the other game takes one back only when this one
// may.
fn Twins.take_back(edit self) {
  before = copy @game.shop.sheet.cells
  expected = @witness.taken_back(before)
  expect @game.shop.cells_to_take_back()
    == grid.spots().count(spot => before[spot] != expected[spot])
  if expected == before {
    @game.shop.take_back_pinch()
  } else {
    @both((edit game) => game.shop.take_back_pinch())
    @witness.pinched = []
  }

  expect @game.shop.sheet.cells == expected
}

fn Twins.perform(edit self, action: Action) {
  match action {
    :accept(kind) => {
      @game.shop.accept_petition(kind)
      @witness.accept(kind, @unasked.shop)
    }
    :give_up => {
      @game.shop.give_up_petition()
      @witness.end(:given_up)
    }
    :melt => {
      @witness.end(:given_up)
      @witness.events = []
      @witness.pinched = []
      @both((edit game) => game.melt_down())
    }
    :furnace => @both((edit game) => game.shop.turn_furnace())
    :jet(jet) => @both((edit game) => game.shop.toggle_jet(jet))
    :hammer(spot) => {
      @both((edit game) => move_to(edit game.shop, spot))
      @both((edit game) => game.shop.hammer())
    }
    :sprinkle(spot, pinches) => {
      @both((edit game) => move_to(edit game.shop, spot))
      for _ in 0..pinches {
        before = copy @unasked.shop.sheet.cells
        @both((edit game) => game.shop.sprinkle())
        @witness.see_pinch(before, @unasked.shop.sheet.cells)
      }
    }
    :take_back => @take_back()
    :wait(steps) => for _ in 0..steps {
      is_wet_wall = @witness.open()?.kind == :wall and @unasked.shop.jet is :water
      @witness.steps.push(@unasked.shop.furnace is :hot and not is_wet_wall)
      @witness.steps_since_pinch += 1
      @witness.steps_since_ending += 1
      @both((edit game) => game.shop.step())
    }
  }
}

// Returns how each petition ended.
fn play(seed: Int, actions: [Action]) -> List<Outcome> {
  var twins = Twins { game: App.new(seed), unasked: App.new(seed) }
  for action in actions {
    twins.perform(action)
    twins.check_docket()
    (shop, unasked, outcomes) = (twins.game.shop, twins.unasked.shop, twins.witness.outcomes)
    expect (shop.sheet, shop.temperatures) == (unasked.sheet, unasked.temperatures)
    expect shop.town.chronicle
        .map(entry => entry.event)
        .filter(event => event is :petition_accepted(_) | :petition_ended(_, _))
      == twins.witness.events
    expect shop.docket.tally.granted == outcomes.count(outcome => outcome is :granted)
    expect shop.docket.tally.failed == outcomes.count(outcome => outcome is not :granted)
  }

  twins.witness.outcomes
}

test "whatever the player does, petitions follow the rules and leave the metal alone" (
  seed: u8,
  kind: Kind,
  actions: [Action; 16],
) {
  set_time_limit(120s)
  var all: List<Action> = [:furnace, :accept(kind)]
  all.extend(actions)
  _ = play(seed, all)
}

fn days(count: Size) -> List<Action> { List.filled(count, Action.wait(60)) }

test "the same goes for a long game, in which petitions end in every way" {
  set_time_limit(120s)

  // Ada Copper, who asks for the first Wall, lives here.
  home = 21 * 52 + 2
  script: List<List<Action>> = [
    [:furnace, :accept(:wall), :sprinkle(home, 8)],
    days(30),
    [:accept(:shelter)],
    days(30),
    [:furnace, :accept(:ambition)],
    days(60),
    [:accept(:wall), :melt, :accept(:shelter), :sprinkle(grid.middle, 8)],
  ]

  expect play(1, script.join([]))
    is [:granted, :lost(_), :out_of_time, :given_up, :too_many_impurities]
}

test "a pinch goes back as the model says, from hammered metal whose borders are on the move" (
  seed: u8,
  kind: Kind,
  throws: [(Spot, Pinches, Steps); 3],
) {
  set_time_limit(120s)
  var all: List<Action> = [:furnace, :jet(:torch), :accept(kind)]
  for (spot, pinches, steps) in throws {
    all += [:hammer(spot), :wait(20), :sprinkle(spot, pinches), :wait(steps), :take_back]
    all += [:wait(10), :take_back]
  }

  _ = play(seed, all)
}
