// Why an order that needs more cells than there is metal can never be finished.
part of commissions

spec fn Wish.least_cells(self) -> Int {
  match self {
    :fine_edge(side, percent) => (percent * edge_size(side)).ceil_div(100)
    :giant(percent) => (percent * cell_count).ceil_div(100)
  }
}

spec fn Wish.could_use(self, sheet: Sheet, spot: Spot) -> Bool {
  match self {
    :fine_edge(side, _) => lies_along(spot, side) and is_in_small_grain(sheet, spot)
    :giant(_) => sheet.cells[spot] is :metal(id) and cells_of(sheet, id) >= @least_cells()
  }
}

// No cell can serve both: they're opposite edges, or an edge and a crystal too large to be fine.
spec fn are_separate(a: Wish, b: Wish) -> Bool {
  match (a, b) {
    (:fine_edge(one, _), :fine_edge(other, _)) => one.dx == -other.dx and one.dy == -other.dy
    (:fine_edge(_, _), :giant(percent)) | (:giant(percent), :fine_edge(_, _)) => percent >= 2
    (:giant(_), :giant(_)) => false
  }
}

spec fn Commission.has_separate_wishes(self) -> Bool {
  @wishes.size == 1 or (@wishes.size == 2 and are_separate(@wishes[0], @wishes[1]))
}

proof fn piece_fits_in_grain(sheet: Sheet, spots: [Spot], id: GrainId) {
  require hang_together(sheet.cells, spots)
    and spots.size > 0
    and sheet.cells[spots[0]] == :metal(id)
  claim spots.size <= cells_of(sheet, id)

  pigeonhole(
    spots,
    spot => Int(spot),
    range_list(0, cell_count).filter(spot => sheet.cells[spot] == :metal(id)),
  )
}

proof fn crystal_uses_enough(wish: Wish, sheet: Sheet, spots: [Spot]) {
  require wish is :giant(_)
    and hang_together(sheet.cells, spots)
    and spots.size >= wish.least_cells()
  claim range_list(0, cell_count).count(spot => wish.could_use(sheet, spot)) >= wish.least_cells()

  if sheet.cells[spots[0]] is :metal(id) { piece_fits_in_grain(sheet, spots, id) }
  pigeonhole(
    spots,
    spot => Int(spot),
    range_list(0, cell_count).filter(spot => wish.could_use(sheet, spot)),
  )
}

proof fn met_wish_uses_enough(wish: Wish, sheet: Sheet) {
  require wish.is_met(sheet)
  claim range_list(0, cell_count).count(spot => wish.could_use(sheet, spot)) >= wish.least_cells()

  prove every spots: List<Spot> {
    if wish is :giant(_)
        and hang_together(sheet.cells, spots)
        and spots.size >= wish.least_cells() {
      range_list(0, cell_count).count(spot => wish.could_use(sheet, spot)) >= wish.least_cells()
    }
  } by {
    crystal_uses_enough(wish, sheet, spots)
  }
}

proof fn finished_work_has_enough_metal(order: Commission, sheet: Sheet, later: Sheet) {
  require order.has_separate_wishes() and keeps_impurities(sheet.cells, later.cells)
  require every wish in order.wishes { wish.is_met(later) }
  claim order.wishes.sum(wish => wish.least_cells()) <= cell_count - sheet.impurities

  (first, last) = (order.wishes[0], order.wishes[order.wishes.size - 1])
  met_wish_uses_enough(first, later)
  met_wish_uses_enough(last, later)
  no_cell_counts_twice(first, last, sheet, later, cell_count)
}

// Each cell before `end` is at most one of these: an impurity, of use to `a`, or of use to `b`.
proof fn no_cell_counts_twice(a: Wish, b: Wish, sheet: Sheet, later: Sheet, end: Int) {
  require keeps_impurities(sheet.cells, later.cells) and 0 <= end <= cell_count

  spec buried = range_list(0, end).count(spot => sheet.cells[spot] == :impurity)
  spec for_a = range_list(0, end).count(spot => a.could_use(later, spot))
  spec for_b = range_list(0, end).count(spot => b.could_use(later, spot))
  claim buried + for_a <= end
  claim if are_separate(a, b) { buried + for_a + for_b <= end }

  if end > 0 { no_cell_counts_twice(a, b, sheet, later, end - 1) }
}
