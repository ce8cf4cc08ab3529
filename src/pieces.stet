// Which cells hang together. A grain that's been cut is still one citizen, but has several pieces.
import ./grid { Spot, cell_count }
import ./sheet { Cell }

// This has its own numbers, so that a slip in grid can't change it too.
pub spec fn share_a_side(a: Spot, b: Spot) -> Bool {
  (a % 52 - b % 52).abs() + (a / 52 - b / 52).abs() == 1
}

// These are different cells of one grain, and each after the first shares a side with an earlier
// one. So they're a piece, or a part of one.
pub spec fn hang_together(cells: [Cell], spots: [Spot]) -> Bool {
  cells.size == cell_count and every at, spot in spots {
    cells[spot] is :metal(_)
      and cells[spot] == cells[spots[0]]
      and (every earlier in 0..at { spots[earlier] != spot })
      and (at == 0 or any earlier in 0..at { share_a_side(spots[earlier], spot) })
  }
}
