import ./helpers { add_impurities, plant_grain, spots_where, with_grain }

// Measures all the borders from scratch: 3 for each shared side and 2 for each shared corner.
fn border_length(sheet: Sheet) -> Int {
  var total = 0
  for spot in 0..cell_count {
    for (dx, dy) in [(1, 0), (0, 1), (1, 1), (-1, 1)] {
      other = grid.offset(spot, dx, dy) else continue
      if sheet.cells[spot] is :metal(a) and sheet.cells[other] is :metal(b) and a != b {
        total += if dx == 0 or dy == 0 { 3 } else { 2 }
      }
    }
  }

  total
}

fn cast(seed: Int) -> Sheet {
  var rng = random.new(seed)
  Sheet.cast(48, edit rng)
}

fn annealed(take sheet: Sheet, degrees: Degrees, steps: Size) -> Sheet {
  var rng = random.new(7)
  temperatures = Heat.new(degrees)
  for _ in 0..steps { shift_borders(edit sheet, temperatures, edit rng) }
  sheet
}

test "a move's added length is the change in all the borders" {
  var sheet = cast(1), moves = 0
  for spot in 0..cell_count by 11 { sheet.add_impurity(spot) }
  for spot in 0..cell_count {
    side = Side.all[spot % 4]
    from = sheet.grain_at(spot) else continue
    to = sheet.grain_at(grid.neighbor(spot, side) else continue) else continue
    if from == to { continue }
    expected = border_length(sheet) + added_length(sheet, spot, from, to)
    sheet.join(spot, side)
    expect border_length(sheet) == expected
    moves += 1
  }

  expect moves > 100
}

test "every move is likelier when hotter, and less likely when it adds border" {
  for degrees in waking_point..heat.flame {
    for added in -20..=20 {
      chance = join_chance(degrees, added)
      expect 0.0 < chance < join_chance(degrees + 1, added) <= 1.0
      expect chance <= join_chance(degrees, added - 1)
      if added > 0 { expect chance < join_chance(degrees, added - 1) }
    }
  }
}

test "cold borders stand still" { expect annealed(cast(1), 299, 100).cells == cast(1).cells }

test "borders shorten, and more so when hotter" {
  start = cast(each(1..4))
  expect border_length(annealed(start, 1000, 300))
    < border_length(annealed(start, 500, 300))
    < border_length(start)
}

test "large grains absorb small ones" {
  start = cast(each(1..4))
  end = annealed(start, 1000, 300)
  by_size = start.areas.keys().sorted_by(id => start.area(id))
  gain = by_size.map(id => end.area(id) - start.area(id))
  expect gain.first_items(16).sum() < 0 < gain.last_items(16).sum()
  expect end.areas.size < start.areas.size
}

test "a lone grain shrinks away, unless impurities pin its border" {
  var sheet = with_grain(grid.disc(grid.middle, 5))
  expect annealed(sheet, 900, 1500).area(1) == 0

  rim = grid.disc(grid.middle, 5).filter(spot => grid.distance_squared(spot, grid.middle) > 20)
  for at in 0..rim.size by 3 { sheet.add_impurity(rim[at]) }
  expect annealed(sheet, 900, 1500).area(1) > sheet.area(1) / 2
}

fn hammered_and_held_at(degrees: Degrees) -> Sheet {
  var sheet = Sheet.single_crystal(), rng = random.new(3)
  for spot in grid.disc(grid.middle, 5) { sheet.hammer(spot) }
  temperatures = Heat.new(degrees)
  for _ in 0..1000 { recrystallize(edit sheet, temperatures, edit rng) }
  sheet
}

test "warm hammered metal breaks into small grains, and heals" {
  sheet = hammered_and_held_at(800)
  expect sheet.areas.size > 8
  expect sheet.areas.all((id, area) => id == 0 or 5 <= area <= 9)
  for id in 1..sheet.next_id {
    cells = spots_where(spot => sheet.grain_at(spot) == id)
    expect cells.any(center => cells.all(spot => grid.distance_squared(spot, center) <= 2))
  }

  expect not sheet.hammered.has(true)
  expect spots_where(spot => sheet.grain_at(spot) != 0)
    .all(spot => grid.disc(grid.middle, 5).has(spot))
}

test "cold hammered metal waits" {
  sheet = hammered_and_held_at(299)
  expect sheet.areas.size == 1 and sheet.is_hammered_metal(grid.middle)
}

fn is_on_right(spot: Spot) -> Bool { grid.column(spot) >= 26 }

// The right half is as hot as the torch, and the left is halfway there from the waking point.
fn uneven_heat() -> Heat {
  var temperatures = Heat.new(750)
  temperatures.expose(spots_where(is_on_right), 1200, 1000)
  temperatures
}

// Takes one step from the same sheet again and again, and finds how often each cell changes.
fn odds_of_change(start: Sheet, trials: Size) -> List<F64> {
  var rng = random.new(1), odds = List.filled(cell_count, 0.0)
  temperatures = uneven_heat()
  for _ in 0..trials {
    var sheet = copy start
    shift_borders(edit sheet, temperatures, edit rng)
    recrystallize(edit sheet, temperatures, edit rng)
    for spot in 0..cell_count {
      if sheet.cells[spot] != start.cells[spot] or sheet.hammered[spot] != start.hammered[spot] {
        odds[spot] += 1.0 / F64(trials)
      }
    }
  }

  odds
}

// Each use has enough trials that a tenth is over four standard deviations, so any seed would do.
fn check_odds(odds: [F64], spots: [Spot], expected: F64) {
  mean = spots.sum(spot => odds[spot]) / F64(spots.size)
  expect 0.9 * expected < mean < 1.1 * expected
}

test "a cell's own heat sets its odds of moving, and no direction is favored" {
  // Pairs of cells from two grains, which impurities keep apart from each other.
  side = each(Side.east, :south)
  firsts = spots_where(spot => grid.column(spot) % 4 == 0 and grid.row(spot) % 3 == 0)
  seconds = firsts.filter_map(spot => grid.neighbor(spot, side))
  var sheet = with_grain(seconds)
  add_impurities(edit sheet, spots_where(spot => not firsts.has(spot) and not seconds.has(spot)))

  // A pair gets half an offer in a step. Under the torch it takes them all, and at half that
  // warmth, a quarter. Either cell is as likely to be the one that moves.
  odds = odds_of_change(sheet, 400)
  for spots in [firsts, seconds] {
    check_odds(odds, spots.filter(is_on_right), (1.0 - (-0.5).exp()) / 2.0)
    check_odds(odds, spots.filter(spot => not is_on_right(spot)), (1.0 - (-0.125).exp()) / 2.0)
  }
}

test "a cell's own heat sets its odds of healing" {
  marks = spots_where(spot => grid.row(spot) % 2 == 0)  // These lines are too thin for a birth.
  var sheet = Sheet.single_crystal()
  for spot in marks { sheet.hammer(spot) }
  odds = odds_of_change(sheet, 400)
  check_odds(odds, marks.filter(is_on_right), 0.02)
  check_odds(odds, marks.filter(spot => not is_on_right(spot)), 0.01)
}

test "every cell of a ragged border can move, and a straight border seldom does" {
  var checkered = Sheet.single_crystal(), striped = Sheet.single_crystal()
  plant_grain(edit checkered, spots_where(spot => (grid.column(spot) + grid.row(spot)) % 2 == 0))
  plant_grain(edit striped, spots_where(spot => grid.row(spot) % 4 < 2))
  ragged = odds_of_change(checkered, 200)
  expect ragged.all(odds => odds > 0.0)
  expect 0.0 < odds_of_change(striped, 200).sum() < ragged.sum() / 50.0
}

test "five hammered cells can make a newborn, and four only heal" {
  scrap = each(4, 5)
  var sheet = Sheet.single_crystal(), rng = random.new(1)
  for center in spots_where(spot => grid.column(spot) % 4 == 1 and grid.row(spot) % 4 == 1) {
    for spot in grid.disc(center, 1)[..scrap] { sheet.hammer(spot) }
  }

  temperatures = Heat.new(1200)
  for _ in 0..1000 { recrystallize(edit sheet, temperatures, edit rng) }
  expect (sheet.areas.size > 1) == (scrap == 5)
  expect not sheet.hammered.has(true)
}
