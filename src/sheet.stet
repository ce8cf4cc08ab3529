// The sheet of metal: which grain holds each cell, and which cells have been hammered. This module
// keeps the books, and knows nothing of heat or chance.
import random { Rng }
import ./grid { Side, Spot, cell_count }

// Grains are numbered in the order of their birth, and a number is never used again.
pub type GrainId = Size

pub type Cell = metal(GrainId) | impurity

pub type Sheet {
  pub readonly cells: List<Cell>,
  pub readonly hammered: List<Bool>,
  // The number of cells in each living grain.
  pub readonly areas: Map<GrainId, Int>,
  pub readonly impurities: Int,
  pub readonly next_id: GrainId,
}
  claim @cells.size == cell_count and @hammered.size == cell_count
  // **Nothing goes missing.**
  claim @areas.values().sum() + @impurities == cell_count
  // The books agree with the cells.
  claim every id: GrainId {
    (@areas.get(id) else 0) == @cells.count(cell => cell == :metal(id))
  }
  claim @impurities == @cells.count(cell => cell == :impurity)
  claim every id, area in @areas { area > 0 and id < @next_id }
  claim every pub method { nobody_returned(old self, self) }

// Every grain was there before, or has a number that was never used.
pub spec fn nobody_returned(before: Sheet, after: Sheet) -> Bool {
  after.next_id >= before.next_id and every id: GrainId {
    if after.areas.has(id) { before.areas.has(id) or id >= before.next_id }
  }
}

// A sheet that's all one grain, number 0.
pub fn Sheet.single_crystal() -> Sheet {
  var areas = Map<GrainId, Int>()
  areas[0] = cell_count
  Sheet {
    cells: List.filled(cell_count, Cell.metal(0)),
    hammered: List.filled(cell_count, false),
    areas,
    impurities: 0,
    next_id: 1,
  }
}

// A sheet that has frozen outward from some random seeds, so each cell belongs to the nearest.
pub fn Sheet.cast(grain_count: Size, edit rng: Rng) -> Sheet {
  require 1 <= grain_count <= cell_count

  seeds = rng.sample(grid.spots(), grain_count)
  var sheet = Sheet.single_crystal()
  sheet.next_id = grain_count
  for spot in 0..cell_count {
    nearest = seeds.find_min_by(seed => grid.distance_squared(seed, spot))
    sheet.assign(spot, :metal(nearest else panic("there's at least one seed")))
  }

  sheet
}

pub fn Sheet.grain_at(self, spot: Spot) -> GrainId? {
  if @cells[spot] is :metal(id) { id } else { none }
}

// A grain that has been lost has no area.
pub fn Sheet.area(self, id: GrainId) -> Int { @areas.get(id) else 0 }

// It's larger, or as large and the elder.
pub spec fn Sheet.outranks(self, id: GrainId, other: GrainId) -> Bool {
  @area(id) > @area(other) or (@area(id) == @area(other) and id < other)
}

// The living, in the census's order.
pub fn Sheet.ranking(self) -> List<GrainId> {
  claim every later in 0..result.size {
    every earlier in 0..later { @outranks(result[earlier], result[later]) }
  }

  @areas.keys().sorted_by(id => (-@area(id), id))
}

// Gives a cell to the grain on one side of it. Does nothing unless both cells are metal.
pub fn Sheet.join(edit self, spot: Spot, side: Side) {
  other = grid.neighbor(spot, side) else return
  if @cells[spot] is :metal(_) and @cells[other] is :metal(id) { @assign(spot, :metal(id)) }
}

pub fn Sheet.add_impurity(edit self, spot: Spot) { @assign(spot, :impurity) }

// One of that grain's cells shares a side with this one.
pub spec fn Sheet.has_grain_beside(self, spot: Spot, id: GrainId) -> Bool {
  any side: Side {
    grid.neighbor(spot, side) is some(other) and @cells[other] == :metal(id)
  }
}

pub fn Sheet.is_beside(self, spot: Spot, id: GrainId) -> Bool {
  claim result == @has_grain_beside(spot, id)

  Side.all.any(side => grid.neighbor(spot, side) is some(other) and @cells[other] == :metal(id))
}

// Gives an impurity's cell to a grain that's beside it.
pub fn Sheet.remove_impurity(edit self, spot: Spot, id: GrainId) {
  proved require @cells[spot] is :impurity and @has_grain_beside(spot, id)

  @assign(spot, :metal(id))
}

// The sheet as it would be if each of these impurities went back to its owner, beside it or not,
// unless that grain is lost. This is only for weighing what might yet be done.
pub fn Sheet.best_case(self, owners: Map<Spot, GrainId>) -> Sheet {
  claim every spot in 0..cell_count {
    (result.cells[spot] is :impurity)
      == (@cells[spot] is :impurity and not (owners.get(spot) is some(id) and @areas.has(id)))
  }

  var supposed = copy self
  for spot in 0..cell_count {
    invariant every other in 0..cell_count {
      (supposed.cells[other] is :impurity)
        == (@cells[other] is :impurity
          and not (other < spot and owners.get(other) is some(id) and @areas.has(id)))
    }

    if @cells[spot] is :impurity and owners.get(spot) is some(id) and @areas.has(id) {
      supposed.assign(spot, :metal(id))
    }
  }

  supposed
}

pub fn Sheet.hammer(edit self, spot: Spot) { @hammered[spot] = true }

pub fn Sheet.heal(edit self, spot: Spot) { @hammered[spot] = false }

pub fn Sheet.is_hammered_metal(self, spot: Spot) -> Bool {
  @hammered[spot] and @cells[spot] is :metal(_)
}

// Makes one new grain of whatever hammered metal is at these spots, which heals it.
pub fn Sheet.give_birth(edit self, spots: [Spot]) {
  claim @next_id == old @next_id + 1
  claim every spot in 0..cell_count { follows_birth(old self, self, spots, spot) }

  id = @next_id
  @next_id += 1
  for done, spot in spots {
    invariant every other in 0..cell_count { follows_birth(old self, self, spots[..done], other) }

    if @is_hammered_metal(spot) {
      @assign(spot, :metal(id))
      @heal(spot)
    }
  }
}

// A cell is in the new grain if it was hammered metal at one of these spots, and else it's as it
// was.
spec fn follows_birth(before: Sheet, after: Sheet, spots: [Spot], spot: Spot) -> Bool {
  if spots.has(spot) and before.hammered[spot] and before.cells[spot] is :metal(_) {
    after.cells[spot] == :metal(before.next_id) and not after.hammered[spot]
  } else {
    after.cells[spot] == before.cells[spot] and after.hammered[spot] == before.hammered[spot]
  }
}

// Every change to a cell goes through here.
fn Sheet.assign(edit self, spot: Spot, cell: Cell) {
  require if cell is :metal(id) { id < @next_id }
  claim @cells == (old @cells).with_item_at(spot, cell)
  claim @hammered == old @hammered and @next_id == old @next_id

  match @cells[spot] {
    :metal(id) => {
      left = (@areas.get(id) else panic("a cell's grain is alive")) - 1
      if left == 0 { _ = @areas.swap_remove(id) } else { @areas[id] = left }
    }
    :impurity => @impurities -= 1
  }

  match cell {
    :metal(id) => @areas.get_or_insert(id, 0) += 1
    :impurity => @impurities += 1
  }

  @cells[spot] = cell
}
