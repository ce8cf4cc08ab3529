// The grains as citizens of a town, and the chronicle of their lives. The town learns what has
// happened by comparing the sheet before and after a change.
import ./grid { cell_count }
import ./names
import ./sheet { GrainId, Sheet }

pub type Day = Size

pub type Fate = absorbed(neighbor: GrainId) | broken_up | buried

pub type Event =
  | founded(population: Size)
  | born(child: GrainId, parent: GrainId)
  | lost(grain: GrainId, age: Int, fate: Fate)
  | became_oldest(grain: GrainId, age: Int)
  | left_alone(grain: GrainId)
  | delivered(piece: Text)

pub data Entry { day: Day, event: Event }

pub type Town {
  pub readonly today: Day,
  pub readonly chronicle: List<Entry>,
  // Of the living only.
  pub readonly birthdays: Map<GrainId, Day>,
  // The number of grain 0's name, so that towns differ.
  first_name: Size,
}

pub fn Town.new(sheet: Sheet, first_name: Size) -> Town {
  founders = sheet.areas.keys().sorted()
  var town = Town {
    today: 1,
    chronicle: [],
    birthdays: Map.of(founders, id => (id, Day(1))),
    first_name,
  }

  town.record(:founded(founders.size))
  town.record_oldest()
  town
}

pub fn Town.name(self, id: GrainId) -> Text { names.full(@first_name + id) }
pub fn Town.given_name(self, id: GrainId) -> Text { names.given(@first_name + id) }

// In days.
pub fn Town.age(self, id: GrainId) -> Int {
  @today - (@birthdays.get(id) else panic("only the living have an age"))
}

// Grains are numbered in the order of their birth. It's none once impurities have buried everyone.
pub fn Town.oldest(self) -> GrainId? { @birthdays.keys().min() }

pub fn Town.start_next_day(edit self) { @today += 1 }

// Records the births and losses since `before`, which has to be the last sheet that the town saw.
pub fn Town.observe(edit self, before: Sheet, after: Sheet) {
  oldest_before = @oldest()
  for child in only_in(after, before) {
    @birthdays[child] = @today
    parent = main_holder(after, child, before) else panic("a grain is born of metal")
    @record(:born(child, parent))
  }

  for grain in only_in(before, after) {
    @record(:lost(grain, @age(grain), fate(before, grain, after)))
    _ = @birthdays.swap_remove(grain)
  }

  if @oldest() != oldest_before { @record_oldest() }
  if before.areas.size > 1 and after.areas.keys() is [survivor] { @record(:left_alone(survivor)) }
}

pub fn Town.record_delivery(edit self, piece: Str) { @record(:delivered(piece)) }

fn Town.record(edit self, event: Event) { @chronicle.push(Entry { day: @today, event }) }

fn Town.record_oldest(edit self) {
  if @oldest() is some(id) { @record(:became_oldest(id, @age(id))) }
}

// The grains of one sheet that the other lacks, oldest first.
fn only_in(sheet: Sheet, other: Sheet) -> List<GrainId> {
  sheet.areas.keys().filter(id => not other.areas.has(id)).sorted()
}

fn fate(before: Sheet, lost: GrainId, after: Sheet) -> Fate {
  heir = main_holder(before, lost, after) else return :buried
  if before.areas.has(heir) { :absorbed(heir) } else { :broken_up }
}

// Takes the cells that a grain has on one sheet, and finds who has the most of them on the other.
fn main_holder(sheet: Sheet, id: GrainId, other: Sheet) -> GrainId? {
  var shares = Map<GrainId, Int>()
  for spot in 0..cell_count {
    if sheet.grain_at(spot) == id and other.grain_at(spot) is some(holder) {
      shares.increment(holder)
    }
  }

  shares.entry_list().max_by(share => share.value)?.key
}

pub fn Town.tell(self, event: Event) -> Text {
  match event {
    :founded(population) =>
      "The city freezes from the melt, with {population.with_noun("founder", "founders")}."
    :born(child, parent) => "{@name(child)} is born in the hammered metal of {@name(parent)}."
    :lost(grain, age, :absorbed(neighbor)) =>
      "{@name(neighbor)} absorbs a neighbor, {@name(grain)}, aged {days(age)}."
    :lost(grain, age, :broken_up) => "{@name(grain)} gives way to the newborn, aged {days(age)}."
    :lost(grain, age, :buried) => "{@name(grain)} is buried under impurities, aged {days(age)}."
    :became_oldest(grain, 0) => "{@name(grain)} is the oldest survivor, by a moment."
    :became_oldest(grain, age) => "{@name(grain)} is now the oldest survivor, at {days(age)}."
    :left_alone(grain) => "{@name(grain)} has no neighbors left, and is the whole city."
    :delivered(piece) => "{piece} is delivered, and the city rings its bells."
  }
}

pub fn days(count: Int) -> Text { count.with_noun("day", "days") }
