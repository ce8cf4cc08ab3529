import /src/helpers
import /src/screens

type Columns = Int where 30 <= it <= 100

test "the chronicle scrolls back to the founding" {
  var player = Player {}
  _ = player.press("rhaaaaaaaah")
  player.wait(5)
  expect not player.press("\t").contains("48 founders")
  expect player.press("\x1b[H").contains("48 founders")
}

test "the mirror's delivery can be read to its end" {
  var player = Player {}
  helpers.pass_days(edit player.game.shop, 100)
  player.game.shop.record_delivery(order_book[5].piece)
  expect player.press("\t").contains("bells.")
}

test "the news cuts off a long entry, and the chronicle's page wraps it" {
  var player = Player {}
  expect player.press("pe1exe").lines()[21]
    == "Day 1  Shelter fails, as it is given up. It was for Peg Anvil, Teo Bellows and …"
  screens.check_town(player.game)

  page = player.press("\t").lines()[2..22].map(line => prose(line))
  expect player.game.shop.town.chronicle.size == 4
  expect page.count(line => not line.is_empty()) == 5 and page[4] == "and Ada Copper."
}

test "every word of the chronicle is on its page, at any width" (columns: Columns, piece: u8) {
  var player = Player { session: ui.Session.new((columns, 120)) }
  _ = player.press("ht")
  helpers.pass_days(edit player.game.shop, 1)
  player.game.shop.record_delivery(order_book[piece % order_book.size].piece)

  town = player.game.shop.town
  written = town.chronicle.map(entry => "Day {entry.day} {town.tell(entry.event)}").join(" ")
  shown = player.press("\t").lines()[2..118].join(" ").replace("│", "")
  expect shown.words().list().join(" ") == written
}

test "the census begins with the largest citizen" {
  shop = App.new(1).shop
  largest = shop.sheet.areas.values().max() else panic("there are founders")
  expect screen_after("\t\t").lines()[2].contains(" {largest} cells")
}

test "the help covers taking back, petitions, edges and crystals, with no need to scroll" {
  screen = screen_after("?")
  for part in [
    "warm it briefly and cool it",
    "A crystal has to be in one piece",
    "largest piece counts.",
  ] {
    expect screen.contains(part)
  }

  help = prose(screen)
  for part in [
    "u Take back the latest pinch of them, once, within 5 days.",
    "A cell goes back only if its citizen is still beside it, so waiting can cost cells, most of all when the metal is hot.",
    "petitions. There, 1, 2 or 3 accepts one, and x gives it up.",
  ] {
    expect help.contains(part)
  }

  expect not help.contains("for good")
}
