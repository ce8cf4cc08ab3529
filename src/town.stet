// The grains as citizens of a town, and the chronicle of their lives. The town learns what has
// happened by comparing the sheet before and after a change.
import ./grid { cell_count }
import ./names
import ./petitions { Outcome, Petition }
import ./sheet { GrainId, Sheet, nobody_returned }

pub type Day = Size

pub type Fate = absorbed(neighbor: GrainId) | broken_up | buried

pub type Event =
  | founded(population: Size)
  | born(child: GrainId, parent: GrainId)
  | lost(grain: GrainId, age: Int, fate: Fate)
  | became_oldest(grain: GrainId, age: Int)
  | left_alone(grain: GrainId)
  | delivered(piece: Text)
  | petition_accepted(Petition)
  | petition_ended(Petition, Outcome)

pub data Entry { day: Day, event: Event }

pub type Town {
  pub readonly today: Day,
  pub readonly chronicle: List<Entry>,
  // Of the living only.
  pub readonly birthdays: Map<GrainId, Day>,
  // The number of grain 0's name, so that towns differ.
  first_name: Size,
}
  // What's been written is never changed.
  claim every method { (old @chronicle).is_prefix_of(@chronicle) }
  claim every _, day in @birthdays { day <= @today }
  // Grains are numbered in the order of their birth.
  claim every elder, day in @birthdays {
    every younger, later in @birthdays {
      if elder < younger { day <= later }
    }
  }
  claim every method except [record, record_petition, record_outcome] {
    @has_same_petitions(old self)
  }

// The town's citizens are exactly the grains on the sheet.
pub spec fn Town.lives_on(self, sheet: Sheet) -> Bool {
  every id: GrainId { @birthdays.has(id) == sheet.areas.has(id) }
}

// Survivors keep their birthdays, and a newborn's is the day on which it appeared.
pub spec fn birthdays_follow(before: Town, after: Town) -> Bool {
  every id, day in after.birthdays { day == (before.birthdays.get(id) else before.today) }
}

spec fn Town.births_of(self, id: GrainId) -> Int {
  @chronicle.count(entry => entry.event is :born(child, _) and child == id)
}

spec fn Town.losses_of(self, id: GrainId) -> Int {
  @chronicle.count(entry => entry.event is :lost(grain, _, _) and grain == id)
}

// Since `earlier`, the chronicle has gained one birth for each grain that has appeared, one loss
// for each that has vanished, and no others.
pub spec fn Town.has_recorded(self, earlier: Town, before: Sheet, after: Sheet) -> Bool {
  every id: GrainId {
    @births_of(id) == earlier.births_of(id) + Int(after.areas.has(id) and not before.areas.has(id))
      and @losses_of(id)
        == earlier.losses_of(id) + Int(before.areas.has(id) and not after.areas.has(id))
  }
}

pub spec fn Town.petitions_accepted(self) -> Int {
  @chronicle.count(entry => entry.event is :petition_accepted(_))
}

pub spec fn Town.petitions_ended(self) -> Int {
  @chronicle.count(entry => entry.event is :petition_ended(_, _))
}

pub spec fn Town.petitions_granted(self) -> Int {
  @chronicle.count(entry => entry.event is :petition_ended(_, :granted))
}

// The chronicle's latest entry for the end of a petition.
pub spec fn Town.latest_ending(self) -> Event? {
  @chronicle.last_where(entry => entry.event is :petition_ended(_, _))?.event
}

spec fn Town.has_same_petitions(self, earlier: Town) -> Bool {
  @petitions_accepted() == earlier.petitions_accepted()
    and @petitions_ended() == earlier.petitions_ended()
    and @petitions_granted() == earlier.petitions_granted()
    and @latest_ending() == earlier.latest_ending()
}

pub fn Town.new(sheet: Sheet, first_name: Size) -> Town {
  claim result.lives_on(sheet)
  claim result.petitions_accepted() == 0 and result.petitions_ended() == 0

  founders = sheet.areas.keys().sorted()
  var town = Town {
    today: 1,
    chronicle: [],
    birthdays: Map.of(founders, id => (id, Day(1))),
    first_name,
  }

  town.record(:founded(founders.size))
  town.record_oldest()
  town
}

pub fn Town.name(self, id: GrainId) -> Text { names.full(@first_name + id) }
pub fn Town.given_name(self, id: GrainId) -> Text { names.given(@first_name + id) }

// In days.
pub fn Town.age(self, id: GrainId) -> Int {
  @today - (@birthdays.get(id) else panic("only the living have an age"))
}

// It's none once impurities have buried everyone.
pub fn Town.oldest(self) -> GrainId? {
  claim (result is none) == @birthdays.is_empty()

  // Nobody alive is older.
  claim if result is some(id) {
    @birthdays.get(id) is some(birthday)
      and every other, day in @birthdays { birthday <= day and id <= other }
  }

  @birthdays.keys().min()
}

pub fn Town.start_next_day(edit self) { @today += 1 }

// Records the births and losses since `before`.
pub fn Town.observe(edit self, before: Sheet, after: Sheet) {
  proved require @lives_on(before) and nobody_returned(before, after)
  claim @lives_on(after) and birthdays_follow(old self, self)
  claim @has_recorded(old self, before, after)

  oldest_before = @oldest()
  newborn = only_in(after, before)
  for done, child in newborn {
    invariant every id: GrainId {
      @births_of(id) == (old self).births_of(id) + newborn[..done].count_of(id)
        and @losses_of(id) == (old self).losses_of(id)
    }

    invariant birthdays_follow(old self, self) and @has_same_petitions(old self)
    invariant every id: GrainId {
      @birthdays.has(id) == (before.areas.has(id) or newborn[..done].has(id))
    }

    @birthdays[child] = @today
    parent = main_holder(after, child, before) else panic("a grain is born of metal")
    @record(:born(child, parent))
  }

  departed = only_in(before, after)
  for done, grain in departed {
    invariant every id: GrainId {
      @births_of(id) == (old self).births_of(id) + newborn.count_of(id)
        and @losses_of(id) == (old self).losses_of(id) + departed[..done].count_of(id)
    }

    invariant birthdays_follow(old self, self) and @has_same_petitions(old self)
    invariant every id: GrainId {
      @birthdays.has(id)
        == ((before.areas.has(id) or after.areas.has(id)) and not departed[..done].has(id))
    }

    @record(:lost(grain, @age(grain), fate(before, grain, after)))
    _ = @birthdays.swap_remove(grain)
  }

  prove @has_recorded(old self, before, after)
  if @oldest() != oldest_before { @record_oldest() }
  prove @has_recorded(old self, before, after)
  if before.areas.size > 1 and after.areas.keys() is [survivor] { @record(:left_alone(survivor)) }
}

pub fn Town.record_delivery(edit self, piece: Str) { @record(:delivered(piece)) }

pub fn Town.record_petition(edit self, petition: Petition) { @record(:petition_accepted(petition)) }

pub fn Town.record_outcome(edit self, petition: Petition, outcome: Outcome) {
  @record(:petition_ended(petition, outcome))
}

fn Town.record(edit self, event: Event) {
  claim every id: GrainId {
    @births_of(id) == (old self).births_of(id) + Int(event is :born(child, _) and child == id)
      and @losses_of(id)
        == (old self).losses_of(id) + Int(event is :lost(grain, _, _) and grain == id)
  }

  claim @petitions_accepted()
    == (old self).petitions_accepted() + Int(event is :petition_accepted(_))
  claim @petitions_ended() == (old self).petitions_ended() + Int(event is :petition_ended(_, _))
  claim @petitions_granted()
    == (old self).petitions_granted() + Int(event is :petition_ended(_, :granted))
  claim @latest_ending()
    == if event is :petition_ended(_, _) { some(event) } else { (old self).latest_ending() }

  @chronicle.push(Entry { day: @today, event })
}

fn Town.record_oldest(edit self) {
  if @oldest() is some(id) { @record(:became_oldest(id, @age(id))) }
}

// The grains of one sheet that the other lacks, oldest first.
fn only_in(sheet: Sheet, other: Sheet) -> List<GrainId> {
  claim every id: GrainId {
    result.has(id) == (sheet.areas.has(id) and not other.areas.has(id))
  }

  claim every id: GrainId { result.count_of(id) == Int(result.has(id)) }

  grains = sheet.areas.keys().filter(id => not other.areas.has(id)).sorted()
  prove every id: GrainId { grains.count_of(id) == Int(grains.has(id)) } by {
    counted_once(grains, id)
  }

  grains
}

proof fn counted_once(grains: [GrainId], id: GrainId) {
  require every j in 0..grains.size {
    every i in 0..j { grains[i] != grains[j] }
  }

  claim grains.count_of(id) == Int(grains.has(id))

  if grains.size > 0 { counted_once(grains[..grains.size - 1], id) }
}

fn fate(before: Sheet, lost: GrainId, after: Sheet) -> Fate {
  heir = main_holder(before, lost, after) else return :buried
  if before.areas.has(heir) { :absorbed(heir) } else { :broken_up }
}

// Takes the cells that a grain has on one sheet, and finds who has the most of them on the other.
fn main_holder(sheet: Sheet, id: GrainId, other: Sheet) -> GrainId? {
  var shares = Map<GrainId, Int>()
  for spot in 0..cell_count {
    if sheet.grain_at(spot) == id and other.grain_at(spot) is some(holder) {
      shares.increment(holder)
    }
  }

  shares.entry_list().max_by(share => share.value)?.key
}

pub fn Town.tell(self, event: Event) -> Text {
  match event {
    :founded(population) =>
      "The city freezes from the melt, with {population.with_noun("founder", "founders")}."
    :born(child, parent) => "{@name(child)} is born in the hammered metal of {@name(parent)}."
    :lost(grain, age, :absorbed(neighbor)) =>
      "{@name(neighbor)} absorbs a neighbor, {@name(grain)}, aged {days(age)}."
    :lost(grain, age, :broken_up) => "{@name(grain)} gives way to the newborn, aged {days(age)}."
    :lost(grain, age, :buried) => "{@name(grain)} is buried under impurities, aged {days(age)}."
    :became_oldest(grain, 0) => "{@name(grain)} is the oldest survivor, by a moment."
    :became_oldest(grain, age) => "{@name(grain)} is now the oldest survivor, at {days(age)}."
    :left_alone(grain) => "{@name(grain)} has no neighbors left, and is the whole city."
    :delivered(piece) => "{piece} is delivered, and the city rings its bells."
    :petition_accepted(petition) =>
      "{petition.kind.title} is accepted for {@petitioners(petition)}."
    :petition_ended(petition, outcome) => @tell_outcome(petition, outcome)
  }
}

// The reason comes before the names, since the news cuts off a long entry.
fn Town.tell_outcome(self, petition: Petition, outcome: Outcome) -> Text {
  reason = match outcome {
    :granted => return "{petition.kind.title} is granted to {@petitioners(petition)}."
    :lost(citizen) => "{@name(citizen)} is lost"
    :too_many_impurities => "there are too many impurities"
    :out_of_time => "its time has run out"
    :given_up => "it is given up"
  }

  "{petition.kind.title} fails, as {reason}. It was for {@petitioners(petition)}."
}

fn Town.petitioners(self, petition: Petition) -> Text {
  listed(petition.citizens.map(id => @name(id)))
}

// As in "Ada, Bram and Cleo".
pub fn listed(items: [Text]) -> Text {
  if items.size < 2 { return items.join("") }
  "{items[..items.size - 1].join(", ")} and {items[items.size - 1]}"
}

pub fn days(count: Int) -> Text { count.with_noun("day", "days") }
