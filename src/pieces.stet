// Which cells hang together. A grain that's been cut is still one citizen, but has several pieces.
import graph
import ./grid { Side, Spot, cell_count }
import ./sheet { Cell, GrainId }

// This has its own numbers, so that a slip in grid can't change it too.
pub spec fn are_neighbors(a: Spot, b: Spot) -> Bool {
  (a % 52 - b % 52).abs() + (a / 52 - b / 52).abs() == 1
}

// These are different cells of one grain, and each after the first shares a side with an earlier
// one. So they're a piece, or a part of one.
pub spec fn hang_together(cells: [Cell], spots: [Spot]) -> Bool {
  cells.size == cell_count and every at, spot in spots {
    cells[spot] is :metal(_)
      and cells[spot] == cells[spots[0]]
      and (every earlier in 0..at { spots[earlier] != spot })
      and (at == 0 or any earlier in 0..at { are_neighbors(spots[earlier], spot) })
  }
}

// This is true of whatever the player makes of a sheet, short of taking back a pinch.
pub spec fn keeps_impurities(cells: [Cell], later: [Cell]) -> Bool {
  later.size == cells.size and every spot in 0..cells.size {
    if cells[spot] is :impurity { later[spot] is :impurity }
  }
}

// No other cell of its grain shares a side with one of these.
spec fn is_whole(cells: [Cell], piece: [Spot]) -> Bool {
  cells.size == cell_count and every spot in piece {
    every other: Spot {
      if are_neighbors(spot, other) and cells[other] == cells[spot] { piece.has(other) }
    }
  }
}

fn joined_neighbors(cells: [Cell], spot: Spot) -> List<Spot> {
  require cells.size == cell_count
  claim every other: Spot {
    result.has(other) == (are_neighbors(spot, other) and cells[other] == cells[spot])
  }

  Side.all
    .filter_map(side => grid.neighbor(spot, side))
    .filter(other => cells[other] == cells[spot])
}

fn piece_at(cells: [Cell], start: Spot) -> List<Spot> {
  require cells.size == cell_count and cells[start] is :metal(_)
  claim result.has(start) and hang_together(cells, result) and is_whole(cells, result)

  piece = graph.reachable([start], spot => joined_neighbors(cells, spot)).keys()
  prove every spot in piece {
    every other in joined_neighbors(cells, spot) { piece.has(other) }
  }

  piece
}

// Cells that hang together can't reach beyond the piece that they start in.
proof fn stays_in_piece(cells: [Cell], piece: [Spot], spots: [Spot], at: Int) {
  require is_whole(cells, piece) and hang_together(cells, spots)
  require 0 <= at < spots.size and piece.has(spots[0])
  claim piece.has(spots[at])
  decreases at

  prove every earlier in 0..at { piece.has(spots[earlier]) } by {
    stays_in_piece(cells, piece, spots, earlier)
  }
}

proof fn fits_in_piece(cells: [Cell], piece: [Spot], spots: [Spot]) {
  require is_whole(cells, piece) and hang_together(cells, spots)
  require spots.size > 0 and piece.has(spots[0])
  claim spots.size <= piece.size

  prove every at in 0..spots.size { piece.has(spots[at]) } by {
    stays_in_piece(cells, piece, spots, at)
  }

  pigeonhole(spots, spot => spot, piece)
}

// They're the same size, and the first belongs to an elder grain.
spec fn wins_tie(cells: [Cell], spots: [Spot], others: [Spot]) -> Bool {
  cells.size == cell_count
    and spots.size == others.size
    and spots.size > 0
    and cells[spots[0]] is :metal(id)
    and cells[others[0]] is :metal(other)
    and id < other
}

// The cells of the largest piece, whoever it belongs to. There are none if there's no metal.
pub fn largest(cells: [Cell]) -> List<Spot> {
  require cells.size == cell_count
  claim hang_together(cells, result)
  claim every spots: List<Spot> {
    if hang_together(cells, spots) { spots.size <= result.size }
  }

  claim every spots: List<Spot> {
    if hang_together(cells, spots) { not wins_tie(cells, spots, result) }
  }

  var best = List<Spot>(), is_counted = List.filled(cell_count, false)
  for start in 0..cell_count {
    invariant every spot in 0..start { is_counted[spot] or cells[spot] is :impurity }
    invariant every spots: List<Spot> {
      if hang_together(cells, spots) and (spots.size > best.size or wins_tie(cells, spots, best)) {
        not is_counted[spots[0]]
      }
    }

    if is_counted[start] or cells[start] is :impurity { continue }
    piece = piece_at(cells, start)
    prove every spots: List<Spot> {
      if hang_together(cells, spots) and spots.size > 0 and piece.has(spots[0]) {
        spots.size <= piece.size
      }
    } by {
      fits_in_piece(cells, piece, spots)
    }

    spec was_counted = is_counted
    for done, spot in piece {
      invariant every other: Spot {
        is_counted[other] == (was_counted[other] or piece[..done].has(other))
      }

      is_counted[spot] = true
    }

    is_elder =
      holder(cells, piece) is some(id) and holder(cells, best) is some(other) and id < other
    if piece.size > best.size or (piece.size == best.size and is_elder) { best = piece }
  }

  best
}

fn holder(cells: [Cell], piece: [Spot]) -> GrainId? {
  if piece.first() is some(spot) and cells[spot] is :metal(id) { id } else { none }
}

// Whose the largest piece is, taking the elder on a tie.
pub fn holder_of_largest(cells: [Cell]) -> GrainId? { holder(cells, largest(cells)) }

// The largest stretch of metal, whatever its grains. No piece can grow larger than this while these
// impurities stay.
pub fn largest_stretch(cells: [Cell]) -> List<Spot> {
  require cells.size == cell_count
  claim any later: List<Cell> {
    keeps_impurities(cells, later) and hang_together(later, result)
  }

  claim every later: List<Cell> {
    every spots: List<Spot> {
      if keeps_impurities(cells, later) and hang_together(later, spots) {
        spots.size <= result.size
      }
    }
  }

  one_grain = cells.map(cell => if cell is :impurity { Cell.impurity } else { Cell.metal(0) })
  largest(one_grain)
}
