import ./helpers {
  add_impurities, move_to, pass_days, pass_tenths, pinched_at, spots_where, with_areas, with_grain,
  with_impurities,
}
import ./petitions { Petition }
import ./workshop { Workshop }

fn one_grain() -> Workshop { workshop.with_cold_sheet(Sheet.single_crystal()) }

fn impurities(sheet: Sheet) -> List<Spot> { spots_where(spot => sheet.cells[spot] is :impurity) }

test "a pinch can be taken back until exactly 5 days have run, from any time of day" {
  (steps, left) = each((0, 0), (294, 0), (299, 0), (300, 4))
  var shop = one_grain()
  pass_tenths(edit shop, each(0, 5))
  shop.sprinkle()
  for _ in 0..steps { shop.step() }
  shop.take_back_pinch()
  expect shop.sheet.impurities == left
}

test "taking back leaves the hammer marks and the heat as they are" {
  var shop = one_grain()
  shop.toggle_jet(each(:off, :torch))
  shop.step()
  shop.sprinkle()
  shop.hammer()
  before = copy shop
  shop.take_back_pinch()
  expect shop.sheet.impurities == 0 and shop.temperatures == before.temperatures
  expect spots_where(spot => shop.sheet.hammered[spot]) == shop.within_reach()
  expect shop.within_reach().size == 69
}

test "a pinch that lands only on older impurities doesn't count, nor give the last more time" {
  var shop = workshop.with_cold_sheet(with_impurities(grid.disc(0, 4)))
  shop.sprinkle()
  pass_days(edit shop, 4)
  move_to(edit shop, 0)
  shop.sprinkle()

  (days, left) = each((0, 22), (1, 26))
  pass_days(edit shop, days)
  shop.take_back_pinch()
  expect shop.sheet.impurities == left
    and impurities(shop.sheet).filter(spot => spot < 260) == grid.disc(0, 4)
}

test "an older impurity stays, even if the latest pinch landed on it too" {
  var shop = one_grain(), before = Sheet.single_crystal()
  while shop.sheet.impurities is 0 or shop.sheet.impurities == before.impurities + 4 {
    before = shop.sheet
    shop.sprinkle()
  }

  expect shop.sheet.impurities > before.impurities
  shop.take_back_pinch()
  expect shop.sheet == before
}

// The impurities that are left, after a pinch on these spots is given back.
fn left_by(take sheet: Sheet, spots: [Spot], meanwhile: fn(edit Sheet)) -> List<Spot> {
  before = copy sheet
  add_impurities(edit sheet, spots)
  thrown = Pinch.between(before, sheet) else panic("it landed on metal")
  meanwhile(edit sheet)
  impurities(thrown.taken_back(sheet))
}

test "cells go back by way of each other, in whichever order that takes" {
  expect left_by(with_areas([5]), each([0, 1, 2, 3], [1, 2, 3, 4]), (edit _) => {}).is_empty()
}

test "a citizen who's buried or absorbed stays lost, and the rest of the pinch goes back" {
  expect left_by(with_areas([2]), [0, 1, 2], (edit _) => {}) == [0, 1]
  expect left_by(with_areas([2]), [0, 9], (edit sheet) => sheet.join(1, :east)) == [0]
}

test "no grain jumps back to a cell that it has left, or only touches at a corner" {
  expect left_by(with_areas([3]), [0, 9], (edit sheet) => sheet.join(1, :south)) == [0]
  expect left_by(with_grain([0, 53]), [0, 9], (edit _) => {}) == [0]
}

test "taking back does nothing if the whole pinch was a citizen's last cell" {
  var shop = pinched_at(0, with_areas([1]), Petition { kind: :wall, citizens: [1] })
  before = copy shop
  shop.take_back_pinch()
  expect (shop.sheet, shop.town.chronicle) == (before.sheet, before.town.chronicle)
}

test "an Ambition that a pinch granted stays granted" {
  // Impurities take 21 of grain 1's cells, which leaves it and grain 2 with 700 each.
  var shop = pinched_at(4, with_areas([721, 700]), Petition { kind: :ambition, citizens: [2] })
  shop.take_back_pinch()
  expect shop.sheet.area(1) == 700 and shop.docket.open is none and shop.docket.tally.granted == 1
}

test "taking back grants Ambition at once, if it breaks the tie" {
  // Each has half the sheet, less a pinch. In play, a moving border would bring them level.
  var shop = workshop.with_cold_sheet(with_areas([936]))
  move_to(edit shop, 5 * 52 + 10)
  shop.sprinkle()
  move_to(edit shop, 30 * 52 + 10)
  shop.sprinkle()
  shop = workshop.with_petition(shop, Petition { kind: :ambition, citizens: [0] })
  shop.step()
  expect shop.docket.open is not none

  shop.take_back_pinch()
  expect shop.docket.open is none and shop.docket.tally.granted == 1
}

test "a petition that too many impurities failed stays failed" {
  var shop = Workshop.new(1)
  shop.accept_petition(:wall)
  while shop.docket.open is not none { shop.sprinkle() }
  shop.take_back_pinch()
  expect shop.sheet.impurities <= 24 and shop.docket.open is none and shop.docket.tally.failed == 1
}

test "only a petition that's really accepted makes the pinch final" {
  var shop = one_grain()
  if each(true, false) {
    shop = workshop.with_petition(shop, Petition { kind: :wall, citizens: [0] })
  }

  shop.sprinkle()
  shop.accept_petition(:shelter)
  shop.give_up_petition()
  shop.take_back_pinch()
  expect shop.sheet.impurities == 0
}
