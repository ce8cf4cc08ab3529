import /src/helpers
import /src/screens

// The mirror can spare 56 impurities, and has them all. Grain 1 has the cells that are given.
fn at_the_mirrors_limit(spots: [grid.Spot]) -> Player {
  metal = helpers.with_grain(spots, on: helpers.with_impurities(helpers.spots_from(0, 56)))
  Player { game: app.with_cold_sheet(metal, 5) }
}

// The game is paused, and the hand has thrown this many pinches at its third stop on the edge.
fn with_buried_edge(seed: Int, pinches: Size) -> Player {
  var player = Player { game: App.new(seed) }
  stop = "i".repeat(30) + "dddd"
  _ = player.press("p" + "s".repeat(8) + "a".repeat(10) + stop + stop + "i".repeat(pinches))
  player
}

// It can spare 83 of the edge's cells.
fn has_room_for_knife(shop: Workshop) -> Bool {
  shop.sheet.cells[32 * 52..].count(cell => cell is :impurity) <= 83
}

expect [Side.north, :east, :south, :west].map(side => "{edge_name(side)}")
  == ["top", "right", "bottom", "left"]

test "finished work shows its hottest spot, wherever the hand is" {
  var player = Player {}
  expect not player.press(hammer_the_edge).contains("Hottest")
  player.wait(4)
  _ = player.press("w".repeat(12) + "t")
  player.wait(1)
  expect player.press("a".repeat(20)).contains("Hottest spot 11")
  screens.check_commission(player.game)
}

test "the card asks for a new sheet once impurities have spoiled the edge" {
  var player = Player {}
  screen = player.press(to_bottom_left + "iiiiiiiiiidd".repeat(14))
  buried =
    helpers.spots_where(spot => spot / 52 >= 32 and player.game.shop.sheet.cells[spot] is :impurity)
  expect buried.size > 208 - 125
  expect not screen.contains("Hammer along the edge") and screen.contains("Too many impurities")
  expect player.press("ny").contains("Hammer along the edge")
}

test "a commission isn't called spoiled while taking back the pinch would save it" {
  var player = at_the_mirrors_limit([])
  screen = player.press("i")
  expect screen.contains("unless the latest pinch") and not screen.contains("Too many impurities")
  expect player.press("\r") == screen
  screens.check_commission(player.game)
  expect player.press("u").contains("Ready!")
}

test "it's called spoiled once the pinch is final, or if taking it back wouldn't do" {
  var player = at_the_mirrors_limit([])
  _ = player.press("i")
  if each(true, false) { player.wait(5) } else { _ = player.press("i") }
  expect player.press("").contains("Too many impurities")
  screens.check_commission(player.game)
}

test "it's called spoiled at once if the pinch buried a citizen whose cells it needs" {
  var player = at_the_mirrors_limit(first_landing()[..1])
  screen = player.press("i")
  expect screen.contains("Too many impurities") and screen.contains("u take back 3 of")
  screens.check_commission(player.game)
}

test "the card doesn't advise u if too little of the pinch would go back" {
  var player = with_buried_edge(3, 27)
  screen = player.press("")
  expect screen.contains(", 117 impurities") and screen.contains("u take back 1 of the pinch's 2 ")
  expect not player.commission_says(take_it_back) and player.commission_says(too_little)
  expect player.press("u").contains(", 116 impurities") and player.commission_says(spoiled)
}

test "nor if none of it would, and then the knife is spoiled after 5 days" {
  var player = with_buried_edge(2, 25)
  screen = player.press("p")
  expect screen.contains(", 115 impurities") and not screen.contains("u take back")
  expect not player.commission_says(take_it_back) and player.commission_says(too_little)
  player.wait(5)
  expect player.commission_says(spoiled)
}

test "the card advises u if enough of the pinch would go back, even if that isn't all" {
  (seed, pinches, before, line, after) =
    each((4, 28, 115, offer, 114), (33, 23, 114, "u take back 1 of the pinch's 2 ", 113))

  var player = with_buried_edge(seed, pinches)
  screen = player.press("")
  expect screen.contains(", {before} impurities") and screen.contains(line)
  expect player.commission_says(take_it_back)
  expect player.press("u").contains(", {after} impurities")
    and player.commission_says("Hammer along")
}

test "as the pinch that blocks the knife ages, the card advises u exactly when u would save it" (
  seed: u8,
  is_torched: Bool,
) {
  set_time_limit(120s)
  var player = Player { game: App.new(seed) }
  _ = player.press("pf" + hammer_the_edge)
  helpers.pass_days(edit player.game.shop, 1)
  var throws = 0
  while has_room_for_knife(player.game.shop) {
    helpers.move_to(edit player.game.shop, 34 * 52 + 4 + throws % 6 * 8)
    player.game.shop.sprinkle()
    throws += 1
  }

  if is_torched { _ = player.press("t") }
  for _ in 0..=5 {
    var obedient = copy player
    _ = obedient.press("u")
    expect player.commission_says(take_it_back) == has_room_for_knife(obedient.game.shop)
    screens.check_commission(player.game)
    helpers.pass_days(edit player.game.shop, 1)
  }
}
