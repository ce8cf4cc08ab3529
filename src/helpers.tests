// Sheets that are laid out by hand, for tests.
import ./grid { Spot, cell_count }
import ./sheet { Sheet }

pub const middle: Spot = grid.height / 2 * grid.width + grid.width / 2

pub fn spots_where(is_chosen: fn(Spot) -> Bool) -> List<Spot> {
  List.filled_by(cell_count, spot => Spot(spot)).filter(is_chosen)
}

pub fn plant_grain(edit sheet: Sheet, spots: [Spot]) {
  for spot in spots { sheet.hammer(spot) }
  sheet.give_birth(spots)
}
