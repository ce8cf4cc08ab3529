import random
import /src/helpers
import /src/screens
import /src/tools { Furnace, Jet }

// Fewer than 30 days.
type Endured = Int where 0 <= it < 1800
type Idle = Int where 0 <= it < 3600

// The notice's words, or "" if there's none.
fn Player.notice(self) -> Text { screens.notice_text(@game) }

test "a petition's card starts at 0 of 30 days, with 60 left and 24 impurities to spare" {
  screen = screen_after("pe1")
  expect screen.count("*") == 3 and not screen.contains("…")
  for part in [
    "Shelter: 0 of 30 days",
    "Peg Anvil 22 cells",
    "Teo Bellows 22 cells",
    "Ada Copper 21 cells",
    "60 days left",
    "24 impurities to spare",
  ] {
    expect screen.contains(part)
  }
}

test "each petition's card follows the sheet" {
  var player = Player {}
  _ = player.press("fe" + each("1", "2", "3"))
  for _ in 0..3 {
    _ = player.press("i")
    helpers.pass_tenths(edit player.game.shop, 5)
    screens.check_petition(player.game)
    screens.check_commission(player.game)
  }
}

test "a petition's card says why the 30 days wouldn't count" {
  (keys, reason) = each(
    ("e2", "The furnace isn't hot"),
    ("e2c", "The furnace isn't hot"),
    ("e2ff", "The furnace isn't hot"),
    ("e2fc", "The water is on"),
    ("e2f", ""),
    ("e2ft", ""),
    ("e1", "The furnace isn't hot"),
    ("e1c", "The furnace isn't hot"),
    ("e1fc", ""),
    ("e3", ""),
    ("e3c", ""),
    ("e3fc", ""),
  )

  var player = Player {}
  screen = player.press(each("", "p") + keys)
  for known in ["The furnace isn't hot", "The water is on"] {
    expect screen.contains(known) == (known == reason)
  }

  screens.check_petition(player.game)
}

test "Wall's card says that it's too late once 30 cold days have passed, and it fails at 60" {
  var player = Player {}
  _ = player.press("pe2ff")
  helpers.pass_days(edit player.game.shop, 30)
  expect player.petition_says("Wall: 0 of 30 days The furnace isn't hot")
  expect not player.petition_says("too late")

  player.game.shop.step()
  for keys in ["", "ff", "c", "cf"] {
    screen = player.press(keys)
    expect player.petition_says("Wall: {too_late}") and player.petition_says("30 days left")
    expect ["of 30 days", "isn't hot", "water is on"].all(part => not screen.contains(part))
  }

  helpers.pass_tenths(edit player.game.shop, 299)
  expect player.open_kind() == :wall
  helpers.pass_tenths(edit player.game.shop, 1)
  expect player.notice() == "Wall failed: it ran out of time"
}

test "it isn't too late for Shelter with the furnace just turned off, until any time passes" {
  var player = Player { game: app.with_cold_sheet(helpers.with_walled_citizens(), 0) }
  _ = player.press("pfe1")
  helpers.pass_days(edit player.game.shop, 10)
  _ = player.press("f")
  helpers.pass_days(edit player.game.shop, 25)
  expect player.petition_says("Shelter: 25 of 30 days") and player.petition_says("25 days left")

  expect not player.press("f").contains("too late")
  expect player.petition_says("Shelter: 25 of 30 days The furnace isn't hot")
  player.game.shop.step()
  expect player.petition_says("Shelter: {too_late}")
}

test "it's never too late for Ambition" {
  var player = Player {}
  _ = player.press("pe3ff")
  helpers.pass_days(edit player.game.shop, 59)
  expect player.petition_says("1 day left") and not player.petition_says("too late")
}

test "whatever its days, a card says that it's too late exactly when it can no longer be won" (
  kind: Kind,
  endured: Endured,
  idle: Idle,
  furnace: Furnace,
  jet: Jet,
) {
  set_time_limit(120s)
  for steps_lost in [idle, 1800, 1801] {
    // Otherwise its 60 days are over, and it has no card.
    if steps_lost + endured >= 3600 { continue }
    var game = App.new(1)
    helpers.set_furnace(edit game.shop, furnace)
    game.shop.toggle_jet(jet)
    petition = game.shop.docket.on_offer(game.shop.sheet)[Int(kind)]
    game.shop = workshop.with_petition(game.shop, petition, steps_lost + endured, endured)
    screens.check_petition(game)
  }
}

test "a notice says why Wall failed for 5 running days, whatever u and the news do" {
  notice = "Wall failed: too many impurities"
  var player = Player {}
  expect player.press("pe2" + "i".repeat(8)).contains(", 26 impurities")
    and player.notice() == notice
  expect player.press("u").contains(", 22 impurities") and player.notice() == notice

  _ = player.press("hfp")
  player.wait(2)
  _ = player.press("p")
  player.session.advance(1m)
  _ = player.press("")
  _ = player.press("p")
  player.wait_tenths(29)
  expect not player.press("").contains("Wall fails, as") and player.notice() == notice
  screens.check_notice(player.game)

  player.wait_tenths(1)
  expect player.notice() == ""
}

test "a notice says that a citizen was lost" {
  var player = Player {}
  _ = player.press("pe1f")
  while player.open_kind() is not none { player.game.shop.step() }
  expect player.notice() == "Shelter failed: a citizen was lost"
  screens.check_notice(player.game)
}

test "giving up leaves a notice, and accepting another or a new sheet leaves none" {
  var player = Player {}
  _ = player.press("pe1exe")
  expect player.notice() == "Shelter failed: it was given up"
  if each(true, false) {
    screen = player.press("e2")
    expect screen.contains("Wall: 0 of 30 days") and not screen.contains("failed")
  }

  expect player.press("ny") == screen_after("pny")
}

test "a day after Ambition is granted among births and losses, only the notice still says so" {
  var player = Player {}, rng = random.new(1)
  _ = player.press("pe3f")
  while player.game.shop.docket.open is some(attempt) {
    spots = helpers.just_beyond(player.game.shop.sheet, attempt.petition.citizens[0])
    helpers.move_to(edit player.game.shop, rng.choice(spots) else panic("it has a border"))
    _ = player.press("h")
    helpers.pass_days(edit player.game.shop, 1)
  }

  helpers.pass_days(edit player.game.shop, 1)
  expect not player.press("").contains("Ambition is granted")
  expect player.notice() == "Ambition was granted"
  screens.check_notice(player.game)
}
