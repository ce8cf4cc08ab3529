// What the patrons ask for, and how their orders are judged.
import ./grid { Side, Spot, cell_count }
import ./growth
import ./heat { Heat }
import ./sheet { GrainId, Sheet }

// An edge is the strip of this many cells along one side.
pub const edge_depth = 4

// A grain is fine if it has at most this many cells, wherever they are.
pub const fine_area = 20

pub type Percent = Int where 1 <= it <= 100

pub type Wish =
  | fine_edge(Side, Percent)  // fine grains cover this much of an edge
  | giant(Percent)            // one grain covers this much of the sheet

pub data Commission { piece: Text, wishes: List<Wish> }

pub const order_book: List<Commission> = [
  Commission { piece: "A knife for the cook", wishes: [:fine_edge(:south, 60)] },
  Commission { piece: "A gem for the jeweler", wishes: [:giant(40)] },
  Commission {
    piece: "A sword for the captain",
    wishes: [:fine_edge(:north, 70), :fine_edge(:south, 70)],
  },
  Commission { piece: "A turbine for the aviator", wishes: [:giant(75)] },
  Commission { piece: "A chisel for the mason", wishes: [:fine_edge(:east, 75), :giant(70)] },
  Commission { piece: "A mirror for the stargazer", wishes: [:giant(97)] },
]

pub fn is_on_edge(spot: Spot, side: Side) -> Bool {
  match side {
    :north => grid.row(spot) < edge_depth
    :east => grid.column(spot) >= grid.width - edge_depth
    :south => grid.row(spot) >= grid.height - edge_depth
    :west => grid.column(spot) < edge_depth
  }
}

// An impurity isn't fine metal, so an edge can't be sharpened by burying it.
pub fn is_fine(sheet: Sheet, spot: Spot) -> Bool {
  sheet.grain_at(spot) is some(id) and sheet.area(id) <= fine_area
}

pub fn Wish.target(self) -> Percent {
  match self {
    :fine_edge(_, percent) | :giant(percent) => percent
  }
}

// A percentage to compare with the target. It's rounded down, so it never flatters the work.
pub fn Wish.progress(self, sheet: Sheet) -> Int {
  match self {
    :fine_edge(side, _) => {
      edge = grid.spots().filter(spot => is_on_edge(spot, side))
      100 * edge.count(spot => is_fine(sheet, spot)) / edge.size
    }
    :giant(_) => 100 * (sheet.areas.values().max() else 0) / cell_count
  }
}

pub fn Wish.is_granted(self, sheet: Sheet) -> Bool {
  claim if self is :giant(percent) {
    result == any id: GrainId {
      100 * sheet.cells.count(cell => cell == :metal(id)) >= percent * cell_count
    }
  }

  @progress(sheet) >= @target()
}

pub type Verdict = unfinished | too_hot | accepted

pub fn Commission.judge(self, sheet: Sheet, temperatures: Heat) -> Verdict {
  // **Commissions are fair,** and nobody is handed metal that's still changing.
  claim (result is :accepted)
    == ((every wish in @wishes { wish.is_granted(sheet) })
      and every spot in 0..cell_count { temperatures.at(spot) < growth.waking_point })

  if not @wishes.all(wish => wish.is_granted(sheet)) { return :unfinished }
  if growth.is_cold(temperatures.hottest()) { :accepted } else { :too_hot }
}
