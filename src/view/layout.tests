import /src/helpers
import /src/screens

// The right edge is fine, and grain 0 has the rest but for four citizens of 21 cells.
fn finished_chisel() -> sheet.Sheet {
  var metal = helpers.with_areas([21, 21])
  for row in 0..36 {
    helpers.plant_grain(
      edit metal,
      helpers.spots_where(spot => spot / 52 == row and spot % 52 >= 48),
    )
  }

  for row in [1, 2] {
    helpers.plant_grain(
      edit metal,
      helpers.spots_where(spot => spot / 52 == row and spot % 52 < 21),
    )
  }

  metal
}

// The chisel can spare 453 impurities.
fn chisel_with_impurities(count: Size) -> sheet.Sheet {
  var metal = finished_chisel()
  for spot in helpers.spots_where(spot => spot % 52 < 48).last_items(count) {
    metal.add_impurity(spot)
  }

  metal
}

fn with_grain(take metal: sheet.Sheet, spots: [grid.Spot]) -> sheet.Sheet {
  helpers.plant_grain(edit metal, spots)
  metal
}

test "the oldest survivor and the older news give way to a petition only on a short screen" {
  rows = each(24, 25, 26, 28, 29, 40)
  var player = Player { session: ui.Session.new((80, rows)) }
  screen = player.press("e1")
  expect screen.contains("Oldest survivor") == (rows >= 29)
  expect screen.contains("48 founders") == (rows >= 26)
}

test "as a card gains lines, the oldest survivor gives way, and then the news, a row at a time" {
  (commission_rows, shows_oldest, news_rows) = each(
    (1, true, 3),
    (10, true, 3),
    (11, false, 3),
    (13, false, 3),
    (14, false, 2),
    (15, false, 1),
    (16, false, 0),
    (30, false, 0),
  )

  // Shelter's card has 7 of the page's 26 rows, and what's under the hand has 3.
  var game = Player {}.game
  game.shop.accept_petition(:shelter)
  commission = List.filled(commission_rows, Line.label("A line", plain))
  layout = Layout.new(80, 26, Sidebar { ..Sidebar.new(game), commission })
  expect (layout.shows_oldest, layout.news_rows) == (shows_oldest, news_rows)
}

test "the longest cards take a row from the oldest survivor or the news, and fit any size" {
  (columns, rows) = each((80, 24), (80, 25), (80, 29), (80, 30), (200, 24), (80, 3), (1, 1))
  var player = Player {
    game: app.with_cold_sheet(finished_chisel(), 4),
    session: ui.Session.new((columns, rows)),
  }

  _ = player.press("t")
  for _ in 0..10 { player.game.shop.step() }
  screen = player.press("tpfe1i")
  if rows < 24 { return }
  for part in ["Hottest spot", "spots.", "The furnace isn't hot", " cells, 0 days", offer] {
    expect screen.contains(part)
  }

  expect screen.contains("Shelter is accepted") == (rows >= 25)
  expect screen.contains("Oldest survivor") == (rows >= 30)
}

test "beside the chisel that's too hot, a failure's notice takes the oldest survivor's place at 24 rows" {
  rows = each(24, 25)
  var player = Player {
    game: app.with_cold_sheet(finished_chisel(), 4),
    session: ui.Session.new((80, rows)),
  }

  _ = player.press("t")
  for _ in 0..10 { player.game.shop.step() }
  screen = player.press("tpe1exe")
  expect ["Hottest spot", "Shelter failed:", "it was given up"].all(part => screen.contains(part))
  expect screen.lines().count(line => line.starts_with("Day ")) == 3
  expect not screen.contains("take back") and screen.contains("Oldest survivor") == (rows == 25)
}

test "both cards, what's under the hand, the offer and every key show in full at 80 by 24" {
  delivered = each(0..=6)
  var player = Player { game: app.with_cold_sheet(finished_chisel(), delivered) }
  _ = player.press("t")
  for _ in 0..each(0, 10) { player.game.shop.step() }
  screen = player.press("tp" + each("f", "ff") + "e" + each("1", "2", "3") + "i")
  screens.check_commission(player.game)
  screens.check_petition(player.game)
  expect screen.contains(offer) and screen.contains("arrows move") and screen.contains("q quit")
  expect screen.lines()[..21].all(line => not line.contains("…"))
}

test "the commission's card, a notice, what's under the hand and the offer show in full at 80 by 24" {
  var player = Player { game: app.with_cold_sheet(finished_chisel(), each(0..=6)) }
  _ = player.press("t")
  for _ in 0..each(0, 10) { player.game.shop.step() }
  screen = player.press("tpe1exei")
  screens.check_commission(player.game)
  screens.check_notice(player.game)
  expect screen.contains(offer) and screen.contains("arrows move") and screen.contains("q quit")
  expect screen.lines()[..21].all(line => not line.contains("…"))
}

test "beside any advice on the chisel, Shelter's card shows in full when it's too late, and so does its notice" {
  set_time_limit(120s)
  (words, metal) = match each(0..8) {
    0 => ("Ready!", finished_chisel())
    1 => ("Now make it all cold.", finished_chisel())
    2 => (spoiled, chisel_with_impurities(454))
    3 => (take_it_back, chisel_with_impurities(453))
    4 => (too_little, with_grain(chisel_with_impurities(453), [first_landing()[0], 4 * 52]))
    5 => ("Hammer along", helpers.with_areas([21, 21, 21]))
    6 => ("one piece", with_grain(finished_chisel(), helpers.spots_where(spot => spot % 52 == 30)))
    else => (
      "Torch a big",
      with_grain(finished_chisel(), helpers.spots_where(spot => 30 <= spot % 52 < 48)),
    )
  }

  var player = Player { game: app.with_cold_sheet(metal, 4) }
  if words.starts_with("Now") {
    _ = player.press("t")
    for _ in 0..10 { player.game.shop.step() }
  }

  shelter = Petition { kind: :shelter, citizens: player.game.shop.sheet.ranking()[1..4] }
  player.game.shop = workshop.with_petition(player.game.shop, shelter, steps_run: 1801)
  _ = player.press(each("pi", "pffi"))
  expect player.petition_says("Shelter: {too_late}")
  screens.check_petition(player.game)

  for keys in ["", "exe"] {
    screen = player.press(keys)
    expect player.commission_says(words) and screen.contains("u take back")
    expect screen.contains("arrows move") and screen.contains("q quit")
    expect screen.lines()[..19].all(line => not line.contains("…"))
    screens.check_commission(player.game)
  }

  screens.check_notice(player.game)
}
