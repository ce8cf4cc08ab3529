// Ways for tests to lay out a sheet by hand, to move about on it, and to let time pass.
import ./grid { Spot }
import ./sheet { Sheet }
import ./workshop { Workshop }

pub fn spots_where(is_chosen: fn(Spot) -> Bool) -> List<Spot> { grid.spots().filter(is_chosen) }

pub fn plant_grain(edit sheet: Sheet, spots: [Spot]) {
  for spot in spots { sheet.hammer(spot) }
  sheet.give_birth(spots)
}

pub fn pass_days(edit shop: Workshop, days: Size) {
  for _ in 0..days * workshop.steps_per_day { shop.step() }
}

pub fn move_to(edit shop: Workshop, spot: Spot) {
  shop.move_hand(:north, grid.height)
  shop.move_hand(:west, grid.width)
  shop.move_hand(:south, grid.row(spot))
  shop.move_hand(:east, grid.column(spot))
}
