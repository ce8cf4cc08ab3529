import ./app
import ./grid
import ./helpers {
  bury_cell, move_to, pass_days, pass_tenths, pinched_at, set_furnace, set_reach, with_areas,
  with_walled_citizens,
}
import ./workshop { Workshop }

fn news(shop: Workshop) -> List<Text> {
  shop.town.chronicle.map(entry => shop.town.tell(entry.event))
}

// Whole days of the 30, and days left.
fn progress(shop: Workshop) -> (Int, Int)? {
  attempt = try shop.docket.open
  (attempt.days_endured(), attempt.days_left())
}

// The petition is accepted in the middle of a day, and its citizens can't be lost.
fn walled_in(kind: Kind, furnace: Furnace) -> Workshop {
  var shop = workshop.with_cold_sheet(with_walled_citizens())
  pass_tenths(edit shop, 5)
  set_furnace(edit shop, furnace)
  shop.accept_petition(kind)
  shop
}

test "a Wall is granted after 30 hot days, once, and switching costs nothing if no time passes" {
  var shop = walled_in(:wall, :hot)
  expect shop.docket.open?.spare_impurities(shop.sheet) == 24
  pass_tenths(edit shop, 299)
  set_furnace(edit shop, :off)
  set_furnace(edit shop, :hot)
  for _ in 0..2 { shop.toggle_jet(:water) }
  expect progress(shop) == (29, 31)

  pass_tenths(edit shop, 1)
  expect shop.docket.open is none and news(shop).last() == "Wall is granted to Dov Lattice."
  pass_days(edit shop, 1)
  shop.give_up_petition()
  expect shop.docket.tally == Tally { granted: 1 }
}

test "water anywhere starts a Wall's 30 days again, but not a Shelter's, and the torch doesn't" {
  (kind, jet, days) = each((Kind.wall, Jet.water, 0), (:shelter, :water, 20), (:wall, :torch, 20))
  var shop = walled_in(kind, :hot)
  pass_days(edit shop, 20)
  move_to(edit shop, grid.cell_count - 1)
  shop.toggle_jet(jet)
  pass_tenths(edit shop, 1)
  expect progress(shop) == (days, 40)
}

test "the 30 days start again after one step with the furnace off or warm" {
  var shop = walled_in(each(:shelter, :wall), :hot)
  pass_days(edit shop, 2)
  set_furnace(edit shop, each(:off, :warm))
  shop.step()
  expect progress(shop) == (0, 58)
}

test "a Wall that's hot after 30 days is granted as the 60 end, and after 30.1 it fails" {
  (warm_tenths, ending) = each(
    (300, "Wall is granted to Dov Lattice."),
    (301, "Wall fails, as its time has run out. It was for Dov Lattice."),
  )

  var shop = walled_in(:wall, :warm)
  pass_tenths(edit shop, warm_tenths)
  set_furnace(edit shop, :hot)
  pass_tenths(edit shop, 599 - warm_tenths)
  expect progress(shop) == (29, 1)
  pass_tenths(edit shop, 1)
  expect shop.docket.open is none and news(shop).last() == ending
}

test "a hot furnace fails Shelter once, at the first loss, and leaves the metal as it would be" {
  var shop = app.App.new(1).shop, unasked = app.App.new(1).shop
  shop.accept_petition(:shelter)
  set_furnace(edit shop, :hot)
  set_furnace(edit unasked, :hot)
  pass_days(edit shop, 30)
  pass_days(edit unasked, 30)
  expect (shop.sheet, shop.temperatures) == (unasked.sheet, unasked.temperatures)

  chronicle = shop.town.chronicle
  losses = chronicle.filter(entry => entry.event is :lost(id, _, _) and shop.docket.named.has(id))
  expect losses.size > 1 and shop.docket.tally == Tally { failed: 1 }
  expect chronicle.size == unasked.town.chronicle.size + 2
  expect chronicle.find(losses[0]) is some(at)
    and losses[0].event is :lost(first, _, _)
    and news(shop)[at + 1]
      == "Shelter fails, as {shop.town.name(first)} is lost. "
        + "It was for Peg Anvil, Teo Bellows and Ada Copper."
}

test "the 25th impurity fails a petition at once, and a pinch on impurities uses up nothing" {
  var shop = walled_in(each(Kind.all), :off)
  for pinch in 0..6 {
    move_to(edit shop, (20 + pinch / 3 * 10) * 52 + 10 + pinch % 3 * 10)
    shop.sprinkle()
  }

  move_to(edit shop, 40)
  shop.sprinkle()
  expect shop.docket.open?.spare_impurities(shop.sheet) == 0

  // A narrow pinch in a corner is one impurity.
  set_reach(edit shop, :narrow)
  move_to(edit shop, grid.cell_count - 1)
  shop.sprinkle()
  expect shop.sheet.impurities == with_walled_citizens().impurities + 25
  expect shop.docket.tally == Tally { failed: 1 }
  expect news(shop).last() is some(line)
    and line.contains("fails, as there are too many impurities")
}

test "burying a petitioner's last cell fails it at once" {
  shop = pinched_at(0, with_areas([1]), Petition { kind: each(Kind.all), citizens: [1] })
  expect shop.docket.tally == Tally { failed: 1 }
  expect news(shop).last() is some(line) and line.contains("fails, as Bram Anvil is lost")
}

test "an impurity that breaks a tie grants Ambition at once, and for good" {
  // Impurities take 21 of grain 1's cells, which leaves it and grain 2 with 700 each.
  var shop = pinched_at(0, with_areas([721, 700]), Petition { kind: :ambition, citizens: [2] })
  expect news(shop).last() == "Ambition is granted to Cleo Cobalt."

  while shop.sheet.cells.find(:metal(2)) is some(spot) { bury_cell(edit shop, spot) }

  expect shop.docket.tally == Tally { granted: 1 }
}

test "a notice lasts until exactly 5 days have run, whether time or a key ended the petition" {
  var shop = walled_in(:wall, :hot)
  outcome = each(Outcome.granted, :given_up)
  if outcome is :granted { pass_days(edit shop, 30) } else { shop.give_up_petition() }
  for _ in 0..300 {
    expect shop.docket.notice is some(notice)
      and (notice.petition.kind, notice.outcome) == (:wall, outcome)
    shop.step()
  }

  expect shop.docket.notice is none
}

test "only a petition that's really accepted takes a notice down" {
  // Once Wall's citizen has been named, only four can ask.
  var shop = walled_in(:wall, :off)
  shop.give_up_petition()
  shop.step()
  before = copy shop.docket.notice
  shop.accept_petition(:shelter)
  shop.give_up_petition()
  expect shop.docket.notice is not none and shop.docket.notice == before
}

// For a sheet that was laid out by hand, whose citizens might not be the ones to ask.
pub fn opened(attempt: Attempt) -> Docket {
  Docket { open: attempt, tally: Tally {}, named: Set.of(attempt.petition.citizens) }
}
