// Ways for tests to lay out a sheet by hand, to work on it with the tools, and to let time pass.
import ./calendar
import ./grid { Side, Spot }
import ./petitions { Petition }
import ./sheet { GrainId, Sheet }
import ./tools { Furnace, Reach }
import ./workshop { Workshop }

pub fn spots_where(is_chosen: fn(Spot) -> Bool) -> List<Spot> { grid.spots().filter(is_chosen) }

// Along the rows.
pub fn spots_from(start: Spot, count: Size) -> List<Spot> { grid.spots()[start..start + count] }

pub fn in_columns(first: Int, last: Int) -> List<Spot> {
  spots_where(spot => first <= spot % 52 <= last)
}

pub fn plant_grain(edit sheet: Sheet, spots: [Spot]) {
  for spot in spots { sheet.hammer(spot) }
  sheet.give_birth(spots)
}

pub fn add_impurities(edit sheet: Sheet, spots: [Spot]) {
  for spot in spots { sheet.add_impurity(spot) }
}

// These two start from a sheet that's all grain 0, unless they're given another.
pub fn with_grain(spots: [Spot], take on: Sheet = Sheet.single_crystal()) -> Sheet {
  plant_grain(edit on, spots)
  on
}

pub fn with_impurities(spots: [Spot], take on: Sheet = Sheet.single_crystal()) -> Sheet {
  add_impurities(edit on, spots)
  on
}

// Grains 1, 2 and so on have these areas, along the rows from the top left. Grain 0 has the rest.
pub fn with_areas(areas: [Int]) -> Sheet {
  var sheet = Sheet.single_crystal(), start = 0
  for area in areas {
    plant_grain(edit sheet, spots_from(start, area))
    start += area
  }

  sheet
}

// Five citizens. Grains 1, 2 and 3 have 21 cells each, at the left of the top six rows, and
// impurities have the rest of those rows. Grains 0 and 4 have half each of what's below.
pub fn with_walled_citizens() -> Sheet {
  var sheet = Sheet.single_crystal()
  for row in [0, 2, 4] {
    plant_grain(edit sheet, spots_where(spot => spot / 52 == row and spot % 52 < 21))
  }

  add_impurities(edit sheet, spots_where(spot => spot / 52 < 6 and sheet.grain_at(spot) == 0))

  plant_grain(edit sheet, spots_where(spot => spot / 52 >= 6 and spot % 52 < 26))
  sheet
}

// The right edge is fine, and grain 0 has the rest but for four citizens of 21 cells, so that there
// are enough to bring petitions.
pub fn finished_chisel() -> Sheet {
  var sheet = with_areas([21, 21])
  for row in 0..36 { plant_grain(edit sheet, spots_from(52 * row + 48, 4)) }
  for row in [1, 2] { plant_grain(edit sheet, spots_from(52 * row, 21)) }
  sheet
}

// A line of cells from one spot to the sheet's edge. It's diagonal if its two sides are at right
// angles. Few kinds of cell, so that strokes often cut a grain or join up with one.
pub data Stroke { start: Spot, heading: (Side, Side), is_two_way: Bool, paint: Paint }
pub type Paint = first_grain | second_grain | third_grain | impurity

fn Stroke.covers(self, spot: Spot) -> Bool {
  dx = (@heading.0.dx + @heading.1.dx).sign()
  dy = (@heading.0.dy + @heading.1.dy).sign()
  (x, y) = (grid.column(spot) - grid.column(@start), grid.row(spot) - grid.row(@start))
  steps = max(x.abs(), y.abs())
  (x, y) == (steps * dx, steps * dy) or (@is_two_way and (-x, -y) == (steps * dx, steps * dy))
}

// A sheet of the first grain, with each stroke painted over those before it.
pub fn painted(strokes: [Stroke]) -> Sheet {
  paints = grid.spots().map(spot => strokes.last_where(stroke => stroke.covers(spot))?.paint)
  var sheet = Sheet.single_crystal()
  plant_grain(edit sheet, spots_where(spot => paints[spot] == :second_grain))
  plant_grain(edit sheet, spots_where(spot => paints[spot] == :third_grain))
  add_impurities(edit sheet, spots_where(spot => paints[spot] == :impurity))
  sheet
}

pub fn pass_days(edit shop: Workshop, days: Size) {
  for _ in 0..days * calendar.steps_per_day { shop.step() }
}

// Of a day.
pub fn pass_tenths(edit shop: Workshop, tenths: Size) {
  for _ in 0..tenths * calendar.steps_per_day / 10 { shop.step() }
}

pub fn move_to(edit shop: Workshop, spot: Spot) {
  shop.move_hand(:north, grid.height)
  shop.move_hand(:west, grid.width)
  shop.move_hand(:south, grid.row(spot))
  shop.move_hand(:east, grid.column(spot))
}

pub fn set_furnace(edit shop: Workshop, setting: Furnace) {
  while shop.furnace != setting { shop.turn_furnace() }
}

pub fn set_reach(edit shop: Workshop, reach: Reach) {
  while shop.reach != reach { shop.change_reach() }
}

// Moves the hand to a cell, and sprinkles until that's an impurity.
pub fn bury_cell(edit shop: Workshop, spot: Spot) {
  move_to(edit shop, spot)
  while shop.sheet.cells[spot] is :metal(_) { shop.sprinkle() }
}

// The only metal within reach of the top left corner was one cell, which a pinch has just landed
// on. The petition was open until then, through every pinch that missed.
pub fn pinched_at(spot: Spot, on: Sheet, petition: Petition) -> Workshop {
  sheet = with_impurities(grid.disc(0, 4).filter(other => other != spot), on)
  var shop = workshop.with_petition(workshop.with_cold_sheet(sheet), petition)
  move_to(edit shop, 0)
  while shop.sheet.cells[spot] is :metal(_) {
    expect shop.docket.open is not none
    shop.sprinkle()
  }

  shop
}

// Where a medium blow only grazes a grain.
pub fn just_beyond(sheet: Sheet, id: GrainId) -> List<Spot> {
  own = spots_where(spot => sheet.grain_at(spot) == id)
  rim = own.filter(spot => grid.disc(spot, 1).any(near => sheet.grain_at(near) != id))
  struck = Set.of(own + rim.flat_map(spot => grid.disc(spot, 3)))
  grazed = Set.of(rim.flat_map(spot => grid.disc(spot, 4)))
  spots_where(spot => grazed.has(spot) and not struck.has(spot))
}
