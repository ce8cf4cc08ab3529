import /src/helpers { finished_chisel, in_columns, with_areas, with_grain, with_impurities }
import /src/screens

// The chisel can spare 453 of these cells.
fn outside_the_edge(count: Size) -> List<grid.Spot> { in_columns(0, 47).last_items(count) }

// The game is paused on a sheet that's cold, but for any hot spot under the hand.
fn paused_on(metal: Sheet, delivered: Size, has_hot_spot: Bool) -> Player {
  var player = Player { game: app.with_cold_sheet(metal, delivered) }
  _ = player.press("p")
  if has_hot_spot {
    _ = player.press("t")
    for _ in 0..10 { player.game.shop.step() }
    _ = player.press("t")
  }

  player
}

// The chisel has the longest of the commissions' cards. These are the ways to each advice on it.
table Chisel     | needs_pinch: Bool | advice: Str {
  ready          | false             | "Ready! Press Enter to deliver it."
  too_hot        | false             | "Now make it all cold. Turn off the torch and furnace, and cool the hot spots."
  coarse         | false             | "Hammer along the edge, and keep it gently warm."
  cut            | false             | "The crystal has to be in one piece. Torch the gaps to join it up."
  small          | false             | "Torch a big grain's border, or hammer its rivals."
  buried         | false             | spoiled
  walled         | false             | spoiled
  saved_by_u     | true              | take_it_back
  not_saved_by_u | true              | too_little
}

fn Chisel.player(self) -> Player {
  finished = finished_chisel()
  at_its_limit = with_impurities(outside_the_edge(453), on: finished)
  metal = match self {
    :ready | :too_hot => finished
    :coarse => with_areas([21, 21, 21])
    :cut => with_grain(in_columns(30, 30), on: finished)
    :small => with_grain(in_columns(30, 47), on: finished)
    :buried => with_impurities(outside_the_edge(454), on: finished)
    :walled => with_impurities(in_columns(24, 24), on: finished)
    :saved_by_u => at_its_limit
    :not_saved_by_u => with_grain([first_landing()[0], 4 * 52], on: at_its_limit)
  }

  paused_on(metal, delivered: 4, has_hot_spot: self is :too_hot)
}

// The commission's card, the petition's or its notice, what's under the hand and the keys all show.
fn Player.check_nothing_is_cut_off(edit self, has_notice: Bool) {
  screens.check_commission(@game)
  if has_notice { screens.check_notice(@game) } else { screens.check_petition(@game) }
  screen = @press("")
  expect screen.contains("arrows move") and screen.contains("q quit")
  expect screen.lines()[..21].all(line => not line.contains("…"))
}

test "the oldest survivor and the older news give way to a petition only on a short screen" {
  rows = each(24, 25, 26, 28, 29, 40)
  var player = Player { session: ui.Session.new((80, rows)) }
  screen = player.press("e1")
  expect screen.contains("Oldest survivor") == (rows >= 29)
  expect screen.contains("48 founders") == (rows >= 26)
}

test "as a card gains lines, the oldest survivor gives way, and then the news, a row at a time" {
  (commission_rows, shows_oldest, news_rows) = each(
    (1, true, 3),
    (10, true, 3),
    (11, false, 3),
    (13, false, 3),
    (14, false, 2),
    (15, false, 1),
    (16, false, 0),
    (30, false, 0),
  )

  // Shelter's card has 7 of the page's 26 rows, and what's under the hand has 3.
  var game = Player {}.game
  game.shop.accept_petition(:shelter)
  commission = List.filled(commission_rows, Line.label("A line", plain))
  layout = Layout.new(80, 26, Sidebar { ..Sidebar.new(game), commission })
  expect (layout.shows_oldest, layout.news_rows) == (shows_oldest, news_rows)
}

test "the longest cards take a row from the oldest survivor or the news, and fit any size" {
  (columns, rows) = each((80, 24), (80, 25), (80, 29), (80, 30), (200, 24), (80, 3), (1, 1))
  var player = Chisel.too_hot.player()
  player.session.resize((columns, rows))
  screen = player.press("fe1i")
  if rows < 24 { return }
  for part in ["Hottest spot", "spots.", "The furnace isn't hot", " cells, 0 days", offer] {
    expect screen.contains(part)
  }

  expect screen.contains("Shelter is accepted") == (rows >= 25)
  expect screen.contains("Oldest survivor") == (rows >= 30)
}

test "beside the chisel that's too hot, a failure's notice takes the oldest survivor's place at 24 rows" {
  rows = each(24, 25)
  var player = Chisel.too_hot.player()
  player.session.resize((80, rows))
  screen = player.press("e1exe")
  expect ["Hottest spot", "Shelter failed:", "it was given up"].all(part => screen.contains(part))
  expect screen.lines().count(line => line.starts_with("Day ")) == 3
  expect not screen.contains("take back") and screen.contains("Oldest survivor") == (rows == 25)
}

test "at 80 by 24, each commission shows in full with the offer, beside each petition or a notice" {
  var player = paused_on(finished_chisel(), delivered: each(0..=6), has_hot_spot: each(false, true))
  keys = each("fe1", "fe2", "fe3", "ffe1", "ffe2", "ffe3", "e1exe")
  expect player.press(keys + "i").contains(offer)
  player.check_nothing_is_cut_off(has_notice: keys.contains("x"))
}

test "at 80 by 24, each advice on the chisel shows in full beside Shelter's card, and its notice" {
  set_time_limit(120s)
  chisel = each(Chisel.all)
  (steps_run, furnace_keys, is_pinched, words) = each(
    (0, "", chisel.needs_pinch, "0 of 30 days The furnace isn't hot"),
    (1801, "", true, too_late),
    (1801, "ff", true, too_late),
  )

  var player = chisel.player()
  shelter = Petition { kind: :shelter, citizens: player.game.shop.sheet.ranking()[1..4] }
  player.game.shop = workshop.with_petition(player.game.shop, shelter, steps_run)
  _ = player.press(furnace_keys)
  if is_pinched { _ = player.press("i") }
  expect player.petition_says("Shelter: {words}")

  for keys in ["", "exe"] {
    expect player.press(keys).contains("u take back") == is_pinched
    expect player.commission_says(chisel.advice)
    player.check_nothing_is_cut_off(has_notice: keys.contains("x"))
  }
}
