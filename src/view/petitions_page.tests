import /src/helpers

test "e opens the petitions from any page, and e, Esc or Tab returns to the sheet" {
  start = each("", "\t", "\t\t", "?")
  expect screen_after(start).contains("e petitions") and screen_after(start).contains("q quit")
  expect screen_after(start + "e").contains("The petitions: 0 granted, 0 failed")
  expect screen_after(start + "e" + each("e", "\x1b", "\t")) == screen_after("")
}

test "the page has each petition's citizens, wish, limits and hint, with no need to scroll" {
  shop = App.new(1).shop
  askers = petitions.who_can_ask(shop.sheet, shop.docket.named).map(id => shop.town.name(id))
  expect askers.size == 36 and not askers.has("Fox Cinder") and askers[18] == "Leo Prism"

  page = prose(screen_after("pe"))
  for part in [
    "1 Shelter Peg Anvil (22 cells), Teo Bellows (22 cells) and Ada Copper (21 cells) want to live",
    "through 30 days on end with the furnace hot. Hint: Carry wide water",
    "2 Wall Ada Copper (21 cells) wants to live through 30 days on end",
    "with the furnace hot and the water off. Hint: Pin its border",
    "3 Ambition Leo Prism (43 cells) wants a larger whole area than every other citizen.",
    "A tie won't do. Hint: Keep the furnace hot, and hammer",
    "citizens is lost, the sheet gains more than 24 impurities, or 60 days have run.",
    "1 2 3 accept",
  ] {
    expect page.contains(part)
  }
}

test "Wall's hint warns that impurities count against the commissions, on offer or open" {
  expect prose(screen_after(each("e", "e2e")))
    .contains("on it. Beware: impurities count against the commissions.")
}

test "with five who can ask, Ambition names the third, and with four the page says why nobody asks" {
  var player = Player { game: app.with_cold_sheet(helpers.with_areas([50, 40, 30, 21]), 0) }
  expect prose(player.press("e")).contains("3 Ambition Cleo Cobalt (40 cells)")

  page = player.press("3ex")
  expect prose(page)
    .contains("It takes 5 citizens with more than 20 cells who have never been named")
  expect prose(page).contains("the city has 4.") and not page.contains("1 2 3")
  expect player.press("123") == page and player.open_kind() is none
}

test "a number accepts its petition and returns to the sheet, paused or running as before" {
  (key, kind) = each(("1", Kind.shelter), ("2", :wall), ("3", :ambition))
  pause = each("", "p")
  var player = Player {}
  expect player.press(pause + "e" + key).contains("{kind.title} is accepted for ")
  expect player.open_kind() == kind and player.game.page is :sheet
  expect player.game.is_running() == pause.is_empty()
}

test "only one petition can be open, x gives it up once, and its citizens never ask again" {
  var player = Player {}
  page = player.press("pe1e2")
  expect page.contains("Shelter is open")
    and page.contains("x give up")
    and not page.contains("Wall")

  after = prose(player.press("xx"))
  expect after.contains("0 granted, 1 failed")
  for part in [
    "1 Shelter Cato Ember",
    "), Oona Anvil",
    "and Dov Billet",
    "2 Wall Dov Billet",
    "3 Ambition Otto Anvil",
  ] {
    expect after.contains(part)
  }

  town = player.game.shop.town
  expect town.chronicle[2..].map(entry => town.tell(entry.event)) == [
    "Shelter is accepted for Peg Anvil, Teo Bellows and Ada Copper.",
    "Shelter fails, as it is given up. It was for Peg Anvil, Teo Bellows and Ada Copper.",
  ]
}

test "the numbers and x do nothing on other pages, and both questions ignore them and e" {
  before = each("p", "pe1")
  (place, keys) = each(
    ("", "123x"),
    ("\t", "123x"),
    ("?", "123x"),
    ("n", "123xe"),
    ("q", "123xe"),
    ("eq", "123xe"),
  )
  var player = Player {}, undisturbed = Player {}
  expect player.press(before + place + keys) == undisturbed.press(before + place)
  expect player.game.shop.docket == undisturbed.game.shop.docket
}

test "petitions can be accepted after the mirror, and a grant is tallied across sheets" {
  var player = Player { game: app.with_cold_sheet(helpers.with_walled_citizens(), 6) }
  expect player.press("ffe2").contains("Master of the guild")
  helpers.pass_days(edit player.game.shop, 30)
  expect player.press("nye").contains("1 granted, 0 failed")
}
