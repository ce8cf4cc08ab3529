import /src/helpers
import /src/screens

test "the screen names the right citizens, before and after the oldest is hammered away" {
  var player = Player {}
  screens.check_town(player.game)
  for _ in 0..3 {
    home = player.game.shop.sheet.cells.find(:metal(0)) else break
    helpers.move_to(edit player.game.shop, home)
    _ = player.press("ht")
    player.wait(2)
    screens.check_town(player.game)
  }

  expect player.game.shop.sheet.area(0) == 0
  _ = player.press("c")
  player.wait(1)
  screens.check_town(player.game)
}

test "nobody is the oldest once impurities have buried everyone" {
  var game = App.new(1)
  for spot in 0..grid.cell_count { helpers.bury_cell(edit game.shop, spot) }
  game.advance()
  screens.check_town(game)
  screens.check_commission(game)
}

test "the longest name and a large area fit on a petition's card" {
  var player = Player { game: app.with_cold_sheet(helpers.with_areas([50, 40, 30, 21]), 0) }
  player.game.shop = workshop.with_cold_sheet(player.game.shop.sheet, first_name: 97 * 23 + 14)
  expect player.press("e3").contains("■ Otto Sterling 2 1,731\n")
}
