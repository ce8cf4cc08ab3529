import /src/helpers
import /src/screens

test "the offer lasts for 5 days of running time, however long the game is paused" {
  (ticks, left) = each((49, 0), (50, 4))
  var player = Player { game: app.with_cold_sheet(Sheet.single_crystal(), 0) }
  helpers.pass_tenths(edit player.game.shop, 5)
  _ = player.press("ip")
  player.session.advance(1m)
  _ = player.press("")
  _ = player.press("p")
  for _ in 0..ticks {
    player.session.advance(100ms)
    _ = player.press("")
  }

  expect player.press("").contains(offer) == (left == 0)
  expect player.press("u").contains(", {left} impurities")
}

test "the offer says how much would go back, if the pinch buried somebody" {
  (buried, line) = each((1, "u take back 3 of the pinch's 4 impurities"), (4, ""))
  metal = helpers.with_grain(first_landing()[..buried])
  var player = Player { game: app.with_cold_sheet(metal, 0) }
  screen = player.press("i")
  expect screen.contains(line) and screen.contains("take back") == (buried < 4)
  screens.check_town(player.game)

  expect not player.press("u").contains("take back")
  expect player.game.shop.sheet.impurities == buried and player.area_of("Bram Anvil") == 0
  screens.check_town(player.game)
}

test "the offer shows at any size and moves neither the cards nor the keys" {
  var player = Player {
    session: ui.Session.new((each(80, 120, 200), each(24, 25, 26, 28, 29, 40))),
  }

  before = player.press(each("p", "pe1"))
  after = player.press("i")
  expect after.contains(offer) and not after.contains("…")
  for part in ["Here: ", "Oldest survivor", "q quit"] {
    expect after.lines().find_where(line => line.contains(part))
      == before.lines().find_where(line => line.contains(part))
  }
}
