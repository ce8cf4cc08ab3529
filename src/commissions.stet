// What the patrons ask for, and how their orders are judged.
part proofs/commissions

import ./grid { Side, Spot, cell_count }
import ./growth
import ./heat { Heat }
import ./pieces { hang_together, keeps_impurities }
import ./sheet { Cell, GrainId, Sheet }

// An edge is the strip of this many cells along one side.
pub const edge_depth = 4

// A grain is fine if it has at most this many cells, wherever they are.
pub const fine_area = 20

pub type Percent = Int where 1 <= it <= 100

pub type Wish =
  | fine_edge(Side, Percent)  // fine grains cover this much of an edge
  | giant(Percent)            // one piece of one grain covers this much of the sheet

pub data Commission { piece: Text, wishes: List<Wish> }

pub const order_book: List<Commission> = [
  Commission { piece: "A knife for the cook", wishes: [:fine_edge(:south, 60)] },
  Commission { piece: "A gem for the jeweler", wishes: [:giant(40)] },
  Commission {
    piece: "A sword for the captain",
    wishes: [:fine_edge(:north, 70), :fine_edge(:south, 70)],
  },
  Commission { piece: "A turbine for the aviator", wishes: [:giant(75)] },
  Commission { piece: "A chisel for the mason", wishes: [:fine_edge(:east, 75), :giant(70)] },
  Commission { piece: "A mirror for the stargazer", wishes: [:giant(97)] },
]

// The spec functions say what a patron means. They have their own numbers and count the cells
// themselves, so that a slip in a constant or a helper can't change them too.
spec fn lies_along(spot: Spot, side: Side) -> Bool {
  match side {
    :north => spot / 52 is 0..=3
    :east => spot % 52 is 48..=51
    :south => spot / 52 is 32..=35
    :west => spot % 52 is 0..=3
  }
}

spec fn edge_size(side: Side) -> Int {
  claim result > 0

  prove lies_along(range_list(0, cell_count)[0], side)
    or lies_along(range_list(0, cell_count)[cell_count - 1], side)

  range_list(0, cell_count).count(spot => lies_along(spot, side))
}

spec fn cells_of(sheet: Sheet, id: GrainId) -> Int { sheet.cells.count(cell => cell == :metal(id)) }

spec fn is_in_small_grain(sheet: Sheet, spot: Spot) -> Bool {
  sheet.cells[spot] is :metal(id) and cells_of(sheet, id) <= 20
}

spec fn fine_cells(sheet: Sheet, side: Side) -> Int {
  range_list(0, cell_count).count(spot => lies_along(spot, side) and is_in_small_grain(sheet, spot))
}

spec fn has_crystal(cells: [Cell], percent: Int) -> Bool {
  any spots: List<Spot> {
    hang_together(cells, spots) and 100 * spots.size >= percent * 52 * 36
  }
}

spec fn Wish.is_met(self, sheet: Sheet) -> Bool {
  match self {
    :fine_edge(side, percent) => 100 * fine_cells(sheet, side) >= percent * edge_size(side)
    :giant(percent) => has_crystal(sheet.cells, percent)
  }
}

// It's for a crystal, and the impurities leave no room for one, however the grains are arranged.
spec fn Wish.is_walled_in(self, sheet: Sheet) -> Bool {
  self is :giant(percent) and every later: List<Cell> {
    if keeps_impurities(sheet.cells, later) { not has_crystal(later, percent) }
  }
}

// Every wish is met, and nobody is handed metal that's still changing.
pub spec fn Commission.is_fulfilled(self, sheet: Sheet, temperatures: Heat) -> Bool {
  (every wish in @wishes { wish.is_met(sheet) })
    and every spot in 0..cell_count { temperatures.at(spot) < 300 }
}

// Some arrangement of grains, around these impurities and any more, would meet every wish.
pub spec fn Commission.could_be_finished(self, sheet: Sheet) -> Bool {
  any later: Sheet {
    keeps_impurities(sheet.cells, later.cells) and every wish in @wishes { wish.is_met(later) }
  }
}

pub fn is_on_edge(spot: Spot, side: Side) -> Bool {
  claim result == lies_along(spot, side)

  match side {
    :north => grid.row(spot) < edge_depth
    :east => grid.column(spot) >= grid.width - edge_depth
    :south => grid.row(spot) >= grid.height - edge_depth
    :west => grid.column(spot) < edge_depth
  }
}

// An impurity isn't fine metal, so an edge can't be sharpened by burying it.
pub fn is_fine(sheet: Sheet, spot: Spot) -> Bool {
  claim result == is_in_small_grain(sheet, spot)

  sheet.grain_at(spot) is some(id) and sheet.area(id) <= fine_area
}

pub fn Wish.target(self) -> Percent {
  match self {
    :fine_edge(_, percent) | :giant(percent) => percent
  }
}

// A percentage to compare with the target. It's rounded down, so it never flatters the work.
pub fn Wish.progress(self, sheet: Sheet) -> Int {
  claim if self is :fine_edge(side, _) { result == 100 * fine_cells(sheet, side) / edge_size(side) }
  claim if self is :giant(_) {
    any spots: List<Spot> {
      hang_together(sheet.cells, spots) and result == 100 * spots.size / cell_count
    }
  }

  claim if self is :giant(_) {
    every spots: List<Spot> {
      if hang_together(sheet.cells, spots) { result >= 100 * spots.size / cell_count }
    }
  }

  match self {
    :fine_edge(side, _) => {
      edge = grid.spots().filter(spot => is_on_edge(spot, side))
      prove edge.count(spot => is_fine(sheet, spot)) == fine_cells(sheet, side)
      100 * edge.count(spot => is_fine(sheet, spot)) / edge.size
    }
    :giant(_) => 100 * pieces.largest(sheet.cells).size / cell_count
  }
}

pub fn Wish.is_reached(self, sheet: Sheet) -> Bool {
  claim result == @is_met(sheet)

  @progress(sheet) >= @target()
}

// The cells that count toward a wish.
fn Wish.region(self) -> List<Spot> {
  match self {
    :fine_edge(side, _) => grid.spots().filter(spot => is_on_edge(spot, side))
    :giant(_) => grid.spots()
  }
}

fn Wish.cells_needed(self) -> Int {
  claim result == @least_cells()

  (@target() * @region().size).ceil_div(100)
}

// Some citizen has enough cells in all for the crystal that's wished for, but no piece has.
pub fn Wish.is_in_pieces(self, sheet: Sheet) -> Bool {
  :giant(_) = self else return false
  needed = @cells_needed()
  sheet.areas.any((_, area) => area >= needed) and not @is_reached(sheet)
}

// The most cells that the impurities leave for a wish. A crystal's all have to be in one stretch.
fn Wish.room(self, sheet: Sheet) -> Int {
  claim every later: Sheet {
    if keeps_impurities(sheet.cells, later.cells) and @is_met(later) { result >= @least_cells() }
  }

  match self {
    :fine_edge(_, _) => @region().count(spot => sheet.cells[spot] is :metal(_))
    :giant(_) => pieces.largest_stretch(sheet.cells).size
  }
}

// Impurities have left too little room for some wish, or too little metal for all of them together.
// That takes it that no cell can serve two wishes, so an order mustn't ask for two edges that share
// a corner.
fn Commission.lacks_room(self, sheet: Sheet) -> Bool {
  claim if @has_separate_wishes() and @could_be_finished(sheet) { not result }

  prove every later: Sheet {
    if @has_separate_wishes()
        and keeps_impurities(sheet.cells, later.cells)
        and (every wish in @wishes { wish.is_met(later) }) {
      @wishes.sum(wish => wish.least_cells()) <= cell_count - sheet.impurities
    }
  } by {
    finished_work_has_enough_metal(self, sheet, later)
  }

  @wishes.sum(wish => wish.cells_needed()) > cell_count - sheet.impurities
    or @wishes.any(wish => wish.room(sheet) < wish.cells_needed())
}

// Of a sheet as it is. A commission knows nothing of pinches, so it takes every impurity as
// lasting.
pub type Verdict = no_room | unfinished | too_hot | accepted

pub fn Commission.judge(self, sheet: Sheet, temperatures: Heat) -> Verdict {
  // **Commissions are fair.**
  claim (result is :accepted) == @is_fulfilled(sheet, temperatures)
  claim (result is :no_room | :unfinished) == any wish in @wishes { not wish.is_met(sheet) }

  // Nobody is told to melt down a city that could still fill a patron's order.
  claim if order_book.has(self) and @could_be_finished(sheet) { result is not :no_room }

  // The player is never urged to grow a crystal that has no room.
  claim every wish in @wishes {
    if wish.is_walled_in(sheet) { result is :no_room }
  }

  if not @wishes.all(wish => wish.is_reached(sheet)) {
    return if @lacks_room(sheet) { :no_room } else { :unfinished }
  }

  if growth.is_cold(temperatures.hottest()) { :accepted } else { :too_hot }
}
