import /src/helpers
import /src/screens

// Each is a column and a row.
fn impurity_places(shop: Workshop) -> List<(Int, Int)> {
  spots = helpers.spots_where(spot => shop.sheet.cells[spot] is :impurity)
  spots.map(spot => (grid.column(spot), grid.row(spot))).sorted()
}

test "arrows and letters move the hand" {
  var player = Player {}
  _ = player.press(each("\x1b[A\x1b[A\x1b[B\x1b[D\x1b[C\x1b[C", "wwsadd"))
  expect grid.offset(grid.middle, 2, -2) == player.game.shop.hand
}

test "each tool has its key" {
  var player = Player {}
  screen = player.press("hifrt")
  expect screen.contains("4 impurities") and screen.contains("furnace: hot")
  expect player.game.shop.sheet.hammered[grid.middle]
  expect player.game.shop.reach is :wide and player.game.shop.jet is :torch

  _ = player.press("c")
  player.wait(1)
  expect player.press("c").contains("°C, cold") and player.game.shop.jet is :off
}

test "only h hammers, and only i sprinkles" {
  var start = Player {}
  _ = start.press(each("", "t", "p"))
  for event in start.session.active_events() {
    var player = copy start
    player.session.send_event(event)
    player.session.advance(100ms)
    _ = player.press("")
    sheet = player.game.shop.sheet
    expect sheet.hammered.has(true) == (event is :key(:char('h'), _))
    expect (sheet.impurities > 0) == (event is :key(:char('i'), _))
  }
}

test "the hand, the hammer and the sprinkler work while the game is paused" {
  expect screen_after("pdhip") == screen_after("dhi")
  var player = Player {}
  _ = player.press("ph")
  expect player.game.shop.sheet.hammered[grid.middle]
}

test "the key bar highlights the torch, the water and the pause, only while they're on" {
  var player = Player {}
  for (keys, lit) in [("", ""), ("t", "torch"), ("c", "cool"), ("p", "cool pause"), ("cp", "")] {
    expect prose(ui.highlighted_text(player.frame_after(keys))) == lit
  }
}

test "a knife is delivered once its edge is fine and it has cooled" {
  var player = Player {}
  expect player.press("\r").contains("Commission 1 of 6")
  _ = player.press(hammer_the_edge)
  player.wait(4)
  expect player.press("\r").contains("Now make it all cold")
  _ = player.press("ff")
  player.wait(3)
  expect player.press("").contains("Ready!")
  for event in player.session.active_events() {
    var other = copy player
    other.session.send_event(event)
    _ = other.press("")
    expect other.game.delivered == Int(event is :key(:enter, _))
  }

  screen = player.press("\r")
  expect screen.contains("Commission 2 of 6")
    and screen.contains("A knife for the cook is delivered")
  expect player.press("ny").contains("Commission 2 of 6")
}

test "u takes back a pinch wherever the hand is, and the page offers it only meanwhile" {
  var player = Player {}
  expect player.press("pu") == screen_after("p") and not screen_after("p").contains("take back")

  names = ["Finn Cinder", "Vida Facet", "Rafa Cobalt"]
  expect player.press("i").contains(offer) and player.game.shop.sheet.impurities == 4
  expect names.map(name => player.area_of(name)) == [49, 41, 67]
  screens.check_town(player.game)

  corner = "w".repeat(9) + "a".repeat(13)
  expect player.press(corner + "u") == screen_after("p" + corner)
  expect names.map(name => player.area_of(name)) == [51, 42, 68]
  expect player.game.shop.sheet == App.new(1).shop.sheet
  expect player.game.shop.town.chronicle.size == 2
}

test "u takes back only the latest pinch, and only once" {
  var player = Player {}
  _ = player.press("pi")
  first = copy player.game.shop.sheet
  expect player.press("ri").contains("13 impurities") and player.area_of("Ruth Lattice") == 85

  screen = player.press("u")
  expect player.game.shop.sheet == first and player.game.shop.reach is :wide
  expect player.area_of("Ruth Lattice") == 89 and player.area_of("Vida Facet") == 41
  expect player.press("u") == screen and not screen.contains("take back")
}

test "after u, the next pinch lands afresh" {
  var player = Player {}
  _ = player.press("pi")
  expect impurity_places(player.game.shop) == [(22, 17), (22, 18), (25, 18), (29, 16)]
  _ = player.press("ui")
  expect impurity_places(player.game.shop) == [(22, 16), (22, 18), (28, 18), (30, 20)]
}

test "u does nothing on other pages or during a question, and works back on the sheet" {
  place = each("\t", "\t\t", "?", "e", "n", "q")
  var player = Player {}
  expect player.press("pi" + place + "u") == screen_after("pi" + place)
  expect player.press("\x1b") == screen_after("pi")
  expect player.press("u") == screen_after("p")
}

test "impurities that are taken back are a petition's to spare again" {
  var player = Player {}
  expect player.press("pe2i").contains("20 impurities to spare")
  expect player.press("u").contains("24 impurities to spare") and player.open_kind() == :wall
}

test "accepting a petition makes the pinch final" {
  screen = screen_after("pie2u")
  expect screen.contains(", 4 impurities") and screen.contains("24 impurities to spare")
  expect screen == screen_after("pie2") and not screen.contains("take back")
}

test "a new sheet has no pinch to take back" {
  var player = Player {}, unspoiled = Player {}
  expect player.press("pinyu") == unspoiled.press("pny")
  expect player.game.shop.sheet == unspoiled.game.shop.sheet
}

test "a delivery doesn't make the pinch final, and u doesn't undo the delivery" {
  var player = Player {}
  _ = player.press("p" + hammer_the_edge + "p")
  player.wait(4)
  _ = player.press("ff")
  player.wait(3)
  screen = player.press("p" + "w".repeat(12) + "a".repeat(12) + "i\r")
  expect ["Commission 2 of 6", ", 4 impurities", offer].all(part => screen.contains(part))

  after = player.press("u")
  expect after.contains(", 0 impurities") and after.contains("Commission 2 of 6")
}
