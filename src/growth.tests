import ./helpers { plant_grain }

// Measures all the borders from scratch: 3 for each shared side and 2 for each shared corner.
fn border_length(sheet: Sheet) -> Int {
  var total = 0
  for spot in 0..cell_count {
    for (dx, dy) in [(1, 0), (0, 1), (1, 1), (-1, 1)] {
      other = grid.offset(spot, dx, dy) else continue
      if sheet.cells[spot] is :metal(a) and sheet.cells[other] is :metal(b) and a != b {
        total += if dx == 0 or dy == 0 { 3 } else { 2 }
      }
    }
  }

  total
}

fn cast(seed: Int) -> Sheet {
  var rng = random.new(seed)
  Sheet.cast(48, edit rng)
}

fn annealed(take sheet: Sheet, degrees: Degrees, steps: Size) -> Sheet {
  var rng = random.new(7)
  temperatures = Heat.new(degrees)
  for _ in 0..steps { shift_borders(edit sheet, temperatures, edit rng) }
  sheet
}

test "a move's added length is the change in all the borders" {
  var sheet = cast(1), moves = 0
  for spot in 0..cell_count by 11 { sheet.add_impurity(spot) }
  for spot in 0..cell_count {
    side = Side.all[spot % 4]
    from = sheet.grain_at(spot) else continue
    to = sheet.grain_at(grid.neighbor(spot, side) else continue) else continue
    if from == to { continue }
    expected = border_length(sheet) + added_length(sheet, spot, from, to)
    sheet.join(spot, side)
    expect border_length(sheet) == expected
    moves += 1
  }

  expect moves > 100
}

test "every move is likelier when hotter, and less likely when it adds border" {
  for degrees in waking_point..heat.flame {
    for added in -20..=20 {
      chance = join_chance(degrees, added)
      expect 0.0 < chance < join_chance(degrees + 1, added) <= 1.0
      expect chance <= join_chance(degrees, added - 1)
      if added > 0 { expect chance < join_chance(degrees, added - 1) }
    }
  }
}

test "cold borders stand still" { expect annealed(cast(1), 299, 100).cells == cast(1).cells }

test "borders shorten, and more so when hotter" {
  start = cast(each(1..4))
  expect border_length(annealed(start, 1000, 300))
    < border_length(annealed(start, 500, 300))
    < border_length(start)
}

test "large grains absorb small ones" {
  start = cast(each(1..4))
  end = annealed(start, 1000, 300)
  by_size = start.areas.keys().sorted_by(id => start.area(id))
  gain = by_size.map(id => end.area(id) - start.area(id))
  expect gain.first_items(16).sum() < 0 < gain.last_items(16).sum()
  expect end.areas.size < start.areas.size
}

test "a lone grain shrinks away, unless impurities pin its border" {
  var sheet = Sheet.single_crystal()
  plant_grain(edit sheet, grid.disc(grid.middle, 5))
  expect annealed(sheet, 900, 1500).area(1) == 0

  rim = grid.disc(grid.middle, 5).filter(spot => grid.distance_squared(spot, grid.middle) > 20)
  for at in 0..rim.size by 3 { sheet.add_impurity(rim[at]) }
  expect annealed(sheet, 900, 1500).area(1) > sheet.area(1) / 2
}

fn hammered_and_held_at(degrees: Degrees) -> Sheet {
  var sheet = Sheet.single_crystal(), rng = random.new(3)
  for spot in grid.disc(grid.middle, 5) { sheet.hammer(spot) }
  temperatures = Heat.new(degrees)
  for _ in 0..1000 { recrystallize(edit sheet, temperatures, edit rng) }
  sheet
}

test "warm hammered metal breaks into small grains, and heals" {
  sheet = hammered_and_held_at(800)
  expect sheet.areas.size > 8
  expect sheet.areas.all((id, area) => id == 0 or 5 <= area <= 9)
  expect not sheet.hammered.has(true)
  expect helpers
    .spots_where(spot => sheet.grain_at(spot) != 0)
    .all(spot => grid.disc(grid.middle, 5).has(spot))
}

test "cold hammered metal waits" {
  sheet = hammered_and_held_at(299)
  expect sheet.areas.size == 1 and sheet.is_hammered_metal(grid.middle)
}
