import random
import ./helpers
import ./screens

// A Session runs the view with no terminal.
type Player { game: App = App.new(1), session: ui.Session = ui.Session.new((80, 24)) }

// Returns the screen after these keys are typed.
fn Player.frame_after(edit self, keys: Str) -> tui.Frame {
  @session.send_keys(keys, uses_alt: false)
  @session.render((edit provider) => with ui.View = edit provider { show(edit @game, true) })
}

// The same, as text.
fn Player.press(edit self, keys: Str) -> Text { @frame_after(keys).text() }

fn Player.wait(edit self, seconds: Size) { @wait_tenths(10 * seconds) }

fn Player.wait_tenths(edit self, tenths: Size) {
  _ = @press("")
  for _ in 0..tenths {
    @session.advance(100ms)
    _ = @press("")
  }
}

fn screen_after(keys: Str) -> Text {
  var player = Player {}
  player.press(keys)
}

test "the first screen fits 80 by 24" {
  screen = screen_after("")
  for part in [
    "Day 1", "48 citizens", "Oldest survivor", "48 founders", "furnace: warm", "q quit",
  ] {
    expect screen.contains(part)
  }

  expect not screen.contains("…")
}

test "arrows and letters move the hand" {
  var player = Player {}
  _ = player.press(each("\x1b[A\x1b[A\x1b[B\x1b[D\x1b[C\x1b[C", "wwsadd"))
  expect grid.offset(grid.middle, 2, -2) == player.game.shop.hand
}

test "each tool has its key" {
  var player = Player {}
  screen = player.press("hifrt")
  expect screen.contains("4 impurities") and screen.contains("furnace: hot")
  expect player.game.shop.sheet.hammered[grid.middle]
  expect player.game.shop.reach is :wide and player.game.shop.jet is :torch

  _ = player.press("c")
  player.wait(1)
  expect player.press("c").contains("°C, cold") and player.game.shop.jet is :off
}

test "only h hammers, and only i sprinkles" {
  var start = Player {}
  _ = start.press(each("", "t", "p"))
  for event in start.session.active_events() {
    var player = copy start
    player.session.send_event(event)
    player.session.advance(100ms)
    _ = player.press("")
    sheet = player.game.shop.sheet
    expect sheet.hammered.has(true) == (event is :key(:char('h'), _))
    expect (sheet.impurities > 0) == (event is :key(:char('i'), _))
  }
}

test "a day passes each second, unless the game is paused" {
  var player = Player {}
  player.wait(2)
  expect player.game.shop.town.today == 3
  _ = player.press("p")
  player.wait(2)
  expect player.game.shop.town.today == 3
}

test "the hand, the hammer and the sprinkler work while the game is paused" {
  expect screen_after("pdhip") == screen_after("dhi")
  var player = Player {}
  _ = player.press("ph")
  expect player.game.shop.sheet.hammered[grid.middle]
}

const quit_question = "Quit the game?"
const melt_question = "Melt the city down?"

test "q asks first on every page, and in place of the other question, and then y quits" {
  var player = Player {}
  screen = player.press(each("", "\t", "\t\t", "?", "e", "n") + "q")
  expect not player.session.has_quit()
  expect screen.contains(quit_question) and not screen.contains(melt_question)
  expect screen.contains("The city and your commissions will be lost.")
  _ = player.press("y")
  expect player.session.has_quit() and player.game.shop.sheet == App.new(1).shop.sheet
}

test "time stops while it asks about quitting, and runs on after n" {
  var player = Player {}
  player.wait(1)
  before = copy player.game.shop
  _ = player.press("qqhid\t\r")
  player.wait(3)
  expect player.press("").contains(quit_question)
  shop = player.game.shop
  expect (shop.town.today, shop.hand, shop.sheet) == (before.town.today, before.hand, before.sheet)

  screen = player.press("n")
  expect not screen.contains(quit_question) and not screen.contains(melt_question)
  player.wait(2)
  expect player.game.shop.town.today == before.town.today + 2
}

test "n and Esc return to the same place on the same page, paused or running as it was" {
  keys = each("", "p", "\t", "\t\t", "p\t\t\x1b[F", "?")
  var player = Player {}, undisturbed = Player {}
  expect player.press(keys + "q" + each("n", "\x1b")) == undisturbed.press(keys)
  expect player.game.is_paused == undisturbed.game.is_paused and not player.session.has_quit()
}

test "the question about quitting listens for y, n and Esc alone, on a terminal of any size" {
  var player = Player { session: ui.Session.new(each((80, 24), (200, 60), (20, 3), (1, 1))) }
  asking = player.press(each("", "\t", "\t\t", "?", "e", "n") + "q")

  // A dialog also listens for the wheel, but main never asks the terminal for the mouse.
  for event in player.session.active_events().filter(event => event is :key(_, _)) {
    var next = copy player
    next.session.send_event(event)
    screen = next.press("")
    expect next.session.has_quit() == (event is :key(:char('y'), _))
    if event is :key(:char('n') | :escape, _) {
      expect next.game.question is none
    } else {
      expect next.game.question == :quit and screen == asking
    }
  }
}

test "q closes the question about melting, with nothing melted" {
  expect screen_after("inqn") == screen_after("i")
}

test "after any keys, the city is lost only by y, in answer to a question" (choices: [u8; 5]) {
  set_time_limit(120s)

  // The city that has impurities is the one that's at stake. Only the second pinch can be taken
  // back.
  var player = Player {}
  var screen = player.press("ii")
  for choice in choices {
    is_asking = screen.contains(quit_question) or screen.contains(melt_question)
    var survivors = List<Player>()
    for event in player.session.active_events() {
      var next = copy player
      next.session.send_event(event)
      _ = next.press("")
      is_lost = next.session.has_quit() or next.game.shop.sheet.impurities == 0
      expect is_lost == (is_asking and event is :key(:char('y'), _))
      if not is_lost { survivors.push(next) }
    }

    player = survivors.swap_remove(choice % survivors.size)
    screen = player.press("")
  }
}

test "a knife is delivered once its edge is fine and it has cooled" {
  var player = Player {}
  expect player.press("\r").contains("Commission 1 of 6")
  _ = player.press("s".repeat(8) + "a".repeat(13) + "hdd".repeat(14))
  player.wait(4)
  expect player.press("\r").contains("Now make it all cold")
  _ = player.press("ff")
  player.wait(3)
  expect player.press("").contains("Ready!")
  for event in player.session.active_events() {
    var other = copy player
    other.session.send_event(event)
    _ = other.press("")
    expect other.game.delivered == Int(event is :key(:enter, _))
  }

  screen = player.press("\r")
  expect screen.contains("Commission 2 of 6")
    and screen.contains("A knife for the cook is delivered")
  expect player.press("ny").contains("Commission 2 of 6")
}

test "finished work shows its hottest spot, wherever the hand is" {
  var player = Player {}
  expect not player.press("s".repeat(8) + "a".repeat(13) + "hdd".repeat(14)).contains("Hottest")
  player.wait(4)
  _ = player.press("w".repeat(12) + "t")
  player.wait(1)
  expect player.press("a".repeat(20)).contains("Hottest spot 11")
  screens.check_commission(player.game)
}

test "the card asks for a new sheet once impurities have spoiled the edge" {
  var player = Player {}
  screen = player.press("s".repeat(8) + "a".repeat(13) + "iiiiiiiiiidd".repeat(14))
  buried =
    helpers.spots_where(spot => spot / 52 >= 32 and player.game.shop.sheet.cells[spot] is :impurity)
  expect buried.size > 208 - 125
  expect not screen.contains("Hammer along the edge") and screen.contains("Too many impurities")
  expect player.press("ny").contains("Hammer along the edge")
}

expect [Side.north, :east, :south, :west].map(side => "{edge_name(side)}")
  == ["top", "right", "bottom", "left"]

test "Tab turns the pages, and Esc goes back to the sheet" {
  expect screen_after("\t").contains("The town chronicle")
  expect screen_after("\t\t").contains("The census")
  expect screen_after("?").contains("warm it briefly and cool it")
  expect screen_after(each("\t\t\t", "\t\x1b", "??")) == screen_after("")
}

test "the help says what one crystal means, with no need to scroll" {
  help = screen_after("?")
  expect help.contains("A crystal has to be in one piece")
    and help.contains("largest piece counts.")
}

test "the census begins with the largest citizen" {
  shop = App.new(1).shop
  largest = shop.sheet.areas.values().max() else panic("there are founders")
  expect screen_after("\t\t").lines()[2].contains(" {largest} cells")
}

test "the screen names the right citizens, before and after the oldest is hammered away" {
  var player = Player {}
  screens.check_town(player.game)
  for _ in 0..3 {
    home = player.game.shop.sheet.cells.find(:metal(0)) else break
    helpers.move_to(edit player.game.shop, home)
    _ = player.press("ht")
    player.wait(2)
    screens.check_town(player.game)
  }

  expect player.game.shop.sheet.area(0) == 0
  _ = player.press("c")
  player.wait(1)
  screens.check_town(player.game)
}

test "nobody is the oldest once impurities have buried everyone" {
  var game = App.new(1)
  for spot in 0..grid.cell_count {
    helpers.move_to(edit game.shop, spot)
    while game.shop.sheet.cells[spot] is :metal(_) { game.shop.sprinkle() }
  }

  game.advance()
  screens.check_town(game)
  screens.check_commission(game)
}

test "the chronicle scrolls back to the founding" {
  var player = Player {}
  _ = player.press("rhaaaaaaaah")
  player.wait(5)
  expect not player.press("\t").contains("48 founders")
  expect player.press("\x1b[H").contains("48 founders")
}

test "the mirror's delivery can be read to its end" {
  var player = Player {}
  helpers.pass_days(edit player.game.shop, 100)
  player.game.shop.record_delivery(order_book[5].piece)
  expect player.press("\t").contains("bells.")
}

type Columns = Int where 30 <= it <= 100

test "every word of the chronicle is on its page, at any width" (columns: Columns, piece: u8) {
  var player = Player { session: ui.Session.new((columns, 120)) }
  _ = player.press("ht")
  helpers.pass_days(edit player.game.shop, 1)
  player.game.shop.record_delivery(order_book[piece % order_book.size].piece)

  town = player.game.shop.town
  written = town.chronicle.map(entry => "Day {entry.day} {town.tell(entry.event)}").join(" ")
  shown = player.press("\t").lines()[2..118].join(" ").replace("│", "")
  expect shown.words().list().join(" ") == written
}

test "nothing happens to the sheet while the player reads" {
  var player = Player {}
  _ = player.press(each("\t", "\t\t", "?", "e", "n") + "hit")
  player.wait(2)
  expect player.press("\x1b") == screen_after("")
}

test "a city is melted down only if the player agrees" {
  expect screen_after("in").contains("Melt the city down?")
  expect screen_after(each("inn", "in\x1b", "iy")) == screen_after("i")
  expect screen_after("iny").contains(" 0 impurities") and screen_after("iny") != screen_after("")
}

test "any keys work on a terminal of any size" (columns: u8, rows: u8, choices: [u8; 12]) {
  var player = Player { session: ui.Session.new((columns, rows / 4)) }
  _ = player.press("")
  for choice in choices {
    events = player.session.active_events()
    player.session.send_event(events[choice % events.size])
    _ = player.press("")
  }
}

// The words inside a page's frame, as one line.
fn prose(screen: Str) -> Text { screen.replace("│", "").words().list().join(" ") }

fn Player.open_kind(self) -> Kind? { @game.shop.docket.open?.petition.kind }

test "e opens the petitions from any page, and e, Esc or Tab returns to the sheet" {
  start = each("", "\t", "\t\t", "?")
  expect screen_after(start).contains("e petitions") and screen_after(start).contains("q quit")
  expect screen_after(start + "e").contains("The petitions: 0 granted, 0 failed")
  expect screen_after(start + "e" + each("e", "\x1b", "\t")) == screen_after("")
}

test "the page has each petition's citizens, wish, limits and hint, with no need to scroll" {
  shop = App.new(1).shop
  askers = petitions.who_can_ask(shop.sheet, shop.docket.named).map(id => shop.town.name(id))
  expect askers.size == 36 and not askers.has("Fox Cinder") and askers[18] == "Leo Prism"

  page = prose(screen_after("pe"))
  for part in [
    "1 Shelter Peg Anvil (22 cells), Teo Bellows (22 cells) and Ada Copper (21 cells) want to live",
    "through 30 days on end with the furnace hot. Hint: Carry wide water",
    "2 Wall Ada Copper (21 cells) wants to live through 30 days on end",
    "with the furnace hot and the water off. Hint: Pin its border",
    "3 Ambition Leo Prism (43 cells) wants a larger whole area than every other citizen.",
    "A tie won't do. Hint: Keep the furnace hot, and hammer",
    "citizens is lost, the sheet gains more than 24 impurities, or 60 days have run.",
    "1 2 3 accept",
  ] {
    expect page.contains(part)
  }
}

test "a number accepts its petition and returns to the sheet, paused or running as before" {
  (key, kind) = each(("1", Kind.shelter), ("2", :wall), ("3", :ambition))
  pause = each("", "p")
  var player = Player {}
  expect player.press(pause + "e" + key).contains("{kind.title} is accepted for ")
  expect player.open_kind() == kind and player.game.page is :sheet
  expect player.game.is_running() == pause.is_empty()
}

test "only one petition can be open, x gives it up once, and its citizens never ask again" {
  var player = Player {}
  page = player.press("pe1e2")
  expect page.contains("Shelter is open")
    and page.contains("x give up")
    and not page.contains("Wall")

  after = prose(player.press("xx"))
  expect after.contains("0 granted, 1 failed")
  for part in [
    "1 Shelter Cato Ember",
    "), Oona Anvil",
    "and Dov Billet",
    "2 Wall Dov Billet",
    "3 Ambition Otto Anvil",
  ] {
    expect after.contains(part)
  }

  town = player.game.shop.town
  expect town.chronicle[2..].map(entry => town.tell(entry.event)) == [
    "Shelter is accepted for Peg Anvil, Teo Bellows and Ada Copper.",
    "Shelter fails, as it is given up. It was for Peg Anvil, Teo Bellows and Ada Copper.",
  ]
}

test "the numbers and x do nothing on other pages, and both questions ignore them and e" {
  before = each("p", "pe1")
  (place, keys) = each(
    ("", "123x"),
    ("\t", "123x"),
    ("?", "123x"),
    ("n", "123xe"),
    ("q", "123xe"),
    ("eq", "123xe"),
  )
  var player = Player {}, undisturbed = Player {}
  expect player.press(before + place + keys) == undisturbed.press(before + place)
  expect player.game.shop.docket == undisturbed.game.shop.docket
}

test "melting the city down warns of the open petition, and fails it" {
  var player = Player {}
  _ = player.press("peq1n")
  expect player.open_kind() is none
  expect player.press("3n").contains("The open petition will fail.")
  _ = player.press("n")
  expect player.open_kind() == :ambition

  expect not player.press("ny").contains("*") and player.open_kind() is none
  expect player.press("\t") == screen_after("pny\t")
  expect player.press("e") == screen_after("pnye").replace("0 failed", "1 failed")

  expect not player.press("en").contains("will fail")
  expect player.press("ye").contains("0 granted, 1 failed")
}

test "with five who can ask, Ambition names the third, and with four the page says why nobody asks" {
  var player = Player { game: app.with_cold_sheet(helpers.with_areas([50, 40, 30, 21]), 0) }
  expect prose(player.press("e")).contains("3 Ambition Cleo Cobalt (40 cells)")

  page = player.press("3ex")
  expect prose(page)
    .contains("It takes 5 citizens with more than 20 cells who have never been named")
  expect prose(page).contains("the city has 4.") and not page.contains("1 2 3")
  expect player.press("123") == page and player.open_kind() is none
}

test "petitions can be accepted after the mirror, and a grant is tallied across sheets" {
  var player = Player { game: app.with_cold_sheet(helpers.with_walled_citizens(), 6) }
  expect player.press("ffe2").contains("Master of the guild")
  helpers.pass_days(edit player.game.shop, 30)
  expect player.press("nye").contains("1 granted, 0 failed")
}

test "a petition's time stops with the game's, and switching meanwhile costs nothing" {
  var player = Player { game: app.with_cold_sheet(helpers.with_walled_citizens(), 0) }
  _ = player.press("ffe2")
  player.wait(1)
  for (stop, resume) in [("pfc", "ffcp"), ("\t\t", "\t"), ("e", "e"), ("q", "n"), ("n", "n")] {
    _ = player.press(stop)
    player.session.advance(1m)
    _ = player.press("")
    _ = player.press(resume)
  }

  player.wait(1)
  expect player.game.shop.docket.open is some(wall)
    and (wall.steps_run, wall.steps_endured) == (120, 120)
}

test "the help covers petitions, with no need to scroll" {
  expect prose(screen_after("?"))
    .contains("petitions. There, 1, 2 or 3 accepts one, and x gives it up.")
}

test "a petition's card starts at 0 of 30 days, with 60 left and 24 impurities to spare" {
  screen = screen_after("pe1")
  expect screen.count("*") == 3 and not screen.contains("…")
  for part in [
    "Shelter: 0 of 30 days",
    "Peg Anvil 22 cells",
    "Teo Bellows 22 cells",
    "Ada Copper 21 cells",
    "60 days left",
    "24 impurities to spare",
  ] {
    expect screen.contains(part)
  }
}

test "each petition's card follows the sheet" {
  var player = Player {}
  _ = player.press("fe" + each("1", "2", "3"))
  for _ in 0..3 {
    _ = player.press("i")
    helpers.pass_tenths(edit player.game.shop, 5)
    screens.check_petition(player.game)
    screens.check_commission(player.game)
  }
}

test "the oldest survivor and the older news give way to a petition only on a short screen" {
  rows = each(24, 25, 26, 28, 29, 40)
  var player = Player { session: ui.Session.new((80, rows)) }
  screen = player.press("e1")
  expect screen.contains("Oldest survivor") == (rows >= 29)
  expect screen.contains("48 founders") == (rows >= 26)
}

test "the longest name and a large area fit on a petition's card" {
  var player = Player { game: app.with_cold_sheet(helpers.with_areas([50, 40, 30, 21]), 0) }
  player.game.shop = workshop.with_cold_sheet(player.game.shop.sheet, first_name: 97 * 23 + 14)
  expect player.press("e3").contains("■ Otto Sterling 2 1,731\n")
}

const offer = "u take back the pinch"

fn Player.area_of(self, name: Str) -> Int {
  shop = @game.shop
  shop.sheet.areas.keys().filter(id => shop.town.name(id) == name).sum(id => shop.sheet.area(id))
}

test "u takes back a pinch wherever the hand is, and the page offers it only meanwhile" {
  var player = Player {}
  expect player.press("pu") == screen_after("p") and not screen_after("p").contains("take back")

  names = ["Finn Cinder", "Vida Facet", "Rafa Cobalt"]
  expect player.press("i").contains(offer) and player.game.shop.sheet.impurities == 4
  expect names.map(name => player.area_of(name)) == [49, 41, 67]
  screens.check_town(player.game)

  corner = "w".repeat(9) + "a".repeat(13)
  expect player.press(corner + "u") == screen_after("p" + corner)
  expect names.map(name => player.area_of(name)) == [51, 42, 68]
  expect player.game.shop.sheet == App.new(1).shop.sheet
  expect player.game.shop.town.chronicle.size == 2
}

test "u takes back only the latest pinch, and only once" {
  var player = Player {}
  _ = player.press("pi")
  first = copy player.game.shop.sheet
  expect player.press("ri").contains("13 impurities") and player.area_of("Ruth Lattice") == 85

  screen = player.press("u")
  expect player.game.shop.sheet == first and player.game.shop.reach is :wide
  expect player.area_of("Ruth Lattice") == 89 and player.area_of("Vida Facet") == 41
  expect player.press("u") == screen and not screen.contains("take back")
}

test "impurities that are taken back are a petition's to spare again" {
  var player = Player {}
  expect player.press("pe2i").contains("20 impurities to spare")
  expect player.press("u").contains("24 impurities to spare") and player.open_kind() == :wall
}

test "accepting a petition makes the pinch final" {
  screen = screen_after("pie2u")
  expect screen.contains(", 4 impurities") and screen.contains("24 impurities to spare")
  expect screen == screen_after("pie2") and not screen.contains("take back")
}

test "u does nothing on other pages or during a question, and works back on the sheet" {
  place = each("\t", "\t\t", "?", "e", "n", "q")
  var player = Player {}
  expect player.press("pi" + place + "u") == screen_after("pi" + place)
  expect player.press("\x1b") == screen_after("pi")
  expect player.press("u") == screen_after("p")
}

test "a new sheet has no pinch to take back" {
  var player = Player {}, unspoiled = Player {}
  expect player.press("pinyu") == unspoiled.press("pny")
  expect player.game.shop.sheet == unspoiled.game.shop.sheet
}

test "the offer lasts for 5 days of running time, however long the game is paused" {
  (ticks, left) = each((49, 0), (50, 4))
  var player = Player { game: app.with_cold_sheet(sheet.Sheet.single_crystal(), 0) }
  helpers.pass_tenths(edit player.game.shop, 5)
  _ = player.press("ip")
  player.session.advance(1m)
  _ = player.press("")
  _ = player.press("p")
  for _ in 0..ticks {
    player.session.advance(100ms)
    _ = player.press("")
  }

  expect player.press("").contains(offer) == (left == 0)
  expect player.press("u").contains(", {left} impurities")
}

// On a cold sheet that was laid out by hand, the first pinch always lands on the same cells.
fn first_landing() -> List<grid.Spot> {
  var trial = workshop.with_cold_sheet(sheet.Sheet.single_crystal())
  trial.sprinkle()
  helpers.spots_where(spot => trial.sheet.cells[spot] is :impurity)
}

test "the offer says how much would go back, if the pinch buried somebody" {
  (buried, line) = each((1, "u take back 3 of the pinch's 4 impurities"), (4, ""))
  var metal = sheet.Sheet.single_crystal()
  helpers.plant_grain(edit metal, first_landing()[..buried])
  var player = Player { game: app.with_cold_sheet(metal, 0) }
  screen = player.press("i")
  expect screen.contains(line) and screen.contains("take back") == (buried < 4)
  screens.check_town(player.game)

  expect not player.press("u").contains("take back")
  expect player.game.shop.sheet.impurities == buried and player.area_of("Bram Anvil") == 0
  screens.check_town(player.game)
}

test "the offer shows at any size and moves neither the cards nor the keys" {
  var player = Player {
    session: ui.Session.new((each(80, 120, 200), each(24, 25, 26, 28, 29, 40))),
  }

  before = player.press(each("p", "pe1"))
  after = player.press("i")
  expect after.contains(offer) and not after.contains("…")
  for part in ["Here: ", "Oldest survivor", "q quit"] {
    expect after.lines().find_where(line => line.contains(part))
      == before.lines().find_where(line => line.contains(part))
  }
}

test "the help covers taking back, with no need to scroll" {
  help = prose(screen_after("?"))
  expect help.contains("u Take back the latest pinch of them, once, within 5 days.")
  expect help.contains(
    "A cell goes back only if its citizen is still beside it, so waiting can cost cells, "
      + "most of all when the metal is hot."
  )
  expect not help.contains("for good")
}

// The mirror can spare 56 impurities, and has them all. Grain 1 has the cells that are given.
fn at_the_mirrors_limit(spots: [grid.Spot]) -> Player {
  var metal = sheet.Sheet.single_crystal()
  for spot in 0..56 { metal.add_impurity(spot) }
  helpers.plant_grain(edit metal, spots)
  Player { game: app.with_cold_sheet(metal, 5) }
}

test "a commission isn't called spoiled while taking back the pinch would save it" {
  var player = at_the_mirrors_limit([])
  screen = player.press("i")
  expect screen.contains("unless the latest pinch") and not screen.contains("Too many impurities")
  expect player.press("\r") == screen
  screens.check_commission(player.game)
  expect player.press("u").contains("Ready!")
}

test "it's called spoiled once the pinch is final, or if taking it back wouldn't do" {
  var player = at_the_mirrors_limit([])
  _ = player.press("i")
  if each(true, false) { player.wait(5) } else { _ = player.press("i") }
  expect player.press("").contains("Too many impurities")
  screens.check_commission(player.game)
}

test "it's called spoiled at once if the pinch buried a citizen whose cells it needs" {
  var player = at_the_mirrors_limit(first_landing()[..1])
  screen = player.press("i")
  expect screen.contains("Too many impurities") and screen.contains("u take back 3 of")
  screens.check_commission(player.game)
}

const take_it_back = "unless the latest pinch is taken back."
const too_little = "Too little of the pinch can go back for now."
const spoiled = "Too many impurities to finish this."

fn Player.card_says(self, advice: Str) -> Bool { screens.card_text(@game).contains(advice) }

// The game is paused, and the hand has thrown this many pinches at its third stop on the edge.
fn with_buried_edge(seed: Int, pinches: Size) -> Player {
  var player = Player { game: App.new(seed) }
  stop = "i".repeat(30) + "dddd"
  _ = player.press("p" + "s".repeat(8) + "a".repeat(10) + stop + stop + "i".repeat(pinches))
  player
}

test "the card doesn't advise u if too little of the pinch would go back" {
  var player = with_buried_edge(3, 27)
  screen = player.press("")
  expect screen.contains(", 117 impurities") and screen.contains("u take back 1 of the pinch's 2 ")
  expect not player.card_says(take_it_back) and player.card_says(too_little)
  expect player.press("u").contains(", 116 impurities") and player.card_says(spoiled)
}

test "nor if none of it would, and then the knife is spoiled after 5 days" {
  var player = with_buried_edge(2, 25)
  screen = player.press("p")
  expect screen.contains(", 115 impurities") and not screen.contains("u take back")
  expect not player.card_says(take_it_back) and player.card_says(too_little)
  player.wait(5)
  expect player.card_says(spoiled)
}

test "the card advises u if enough of the pinch would go back, even if that isn't all" {
  (seed, pinches, before, line, after) =
    each((4, 28, 115, offer, 114), (33, 23, 114, "u take back 1 of the pinch's 2 ", 113))

  var player = with_buried_edge(seed, pinches)
  screen = player.press("")
  expect screen.contains(", {before} impurities") and screen.contains(line)
  expect player.card_says(take_it_back)
  expect player.press("u").contains(", {after} impurities") and player.card_says("Hammer along")
}

// It can spare 83 of the edge's cells.
fn has_room_for_knife(shop: Workshop) -> Bool {
  shop.sheet.cells[32 * 52..].count(cell => cell is :impurity) <= 83
}

test "as the pinch that blocks the knife ages, the card advises u exactly when u would save it" (
  seed: u8,
  is_torched: Bool,
) {
  set_time_limit(120s)
  var player = Player { game: App.new(seed) }
  _ = player.press("pf" + "s".repeat(8) + "a".repeat(13) + "hdd".repeat(14))
  helpers.pass_days(edit player.game.shop, 1)
  var throws = 0
  while has_room_for_knife(player.game.shop) {
    helpers.move_to(edit player.game.shop, 34 * 52 + 4 + throws % 6 * 8)
    player.game.shop.sprinkle()
    throws += 1
  }

  if is_torched { _ = player.press("t") }
  for _ in 0..=5 {
    var obedient = copy player
    _ = obedient.press("u")
    expect player.card_says(take_it_back) == has_room_for_knife(obedient.game.shop)
    screens.check_commission(player.game)
    helpers.pass_days(edit player.game.shop, 1)
  }
}

test "a petition's card says why the 30 days wouldn't count" {
  (keys, reason) = each(
    ("e2", "The furnace isn't hot"),
    ("e2c", "The furnace isn't hot"),
    ("e2ff", "The furnace isn't hot"),
    ("e2fc", "The water is on"),
    ("e2f", ""),
    ("e2ft", ""),
    ("e1", "The furnace isn't hot"),
    ("e1c", "The furnace isn't hot"),
    ("e1fc", ""),
    ("e3", ""),
    ("e3c", ""),
    ("e3fc", ""),
  )

  var player = Player {}
  screen = player.press(each("", "p") + keys)
  for known in ["The furnace isn't hot", "The water is on"] {
    expect screen.contains(known) == (known == reason)
  }

  screens.check_petition(player.game)
}

// The right edge is fine, and grain 0 has the rest but for four citizens of 21 cells.
fn finished_chisel() -> sheet.Sheet {
  var metal = helpers.with_areas([21, 21])
  for row in 0..36 {
    helpers.plant_grain(
      edit metal,
      helpers.spots_where(spot => spot / 52 == row and spot % 52 >= 48),
    )
  }

  for row in [1, 2] {
    helpers.plant_grain(
      edit metal,
      helpers.spots_where(spot => spot / 52 == row and spot % 52 < 21),
    )
  }

  metal
}

test "both cards, what's under the hand, the offer and every key show in full at 80 by 24" {
  delivered = each(0..=6)
  var player = Player { game: app.with_cold_sheet(finished_chisel(), delivered) }
  _ = player.press("t")
  for _ in 0..each(0, 10) { player.game.shop.step() }
  screen = player.press("tp" + each("f", "ff") + "e" + each("1", "2", "3") + "i")
  screens.check_commission(player.game)
  screens.check_petition(player.game)
  expect screen.contains(offer) and screen.contains("arrows move") and screen.contains("q quit")
  expect screen.lines()[..21].all(line => not line.contains("…"))
}

test "the longest cards take a row from the oldest survivor or the news, and fit any size" {
  (columns, rows) = each((80, 24), (80, 25), (80, 29), (80, 30), (200, 24), (80, 3), (1, 1))
  var player = Player {
    game: app.with_cold_sheet(finished_chisel(), 4),
    session: ui.Session.new((columns, rows)),
  }

  _ = player.press("t")
  for _ in 0..10 { player.game.shop.step() }
  screen = player.press("tpfe1i")
  if rows < 24 { return }
  for part in ["Hottest spot", "spots.", "The furnace isn't hot", " cells, 0 days", offer] {
    expect screen.contains(part)
  }

  expect screen.contains("Shelter is accepted") == (rows >= 25)
  expect screen.contains("Oldest survivor") == (rows >= 30)
}

test "Wall's hint warns that impurities count against the commissions, on offer or open" {
  expect prose(screen_after(each("e", "e2e")))
    .contains("on it. Beware: impurities count against the commissions.")
}

// The notice's words, or "" if there's none.
fn Player.notice(self) -> Text {
  card = screens.card_text(@game)
  for kind in Kind.all {
    for start in ["{kind.title} failed:", "{kind.title} was granted"] {
      if card.find_bytes(start) is some(at) { return card[at..] }
    }
  }

  ""
}

test "a notice says why Wall failed for 5 running days, whatever u and the news do" {
  notice = "Wall failed: too many impurities"
  var player = Player {}
  expect player.press("pe2" + "i".repeat(8)).contains(", 26 impurities")
    and player.notice() == notice
  expect player.press("u").contains(", 22 impurities") and player.notice() == notice

  _ = player.press("hfp")
  player.wait(2)
  _ = player.press("p")
  player.session.advance(1m)
  _ = player.press("")
  _ = player.press("p")
  player.wait_tenths(29)
  expect not player.press("").contains("Wall fails, as") and player.notice() == notice
  screens.check_notice(player.game)

  player.wait_tenths(1)
  expect player.notice() == ""
}

test "giving up leaves a notice, and accepting another or a new sheet leaves none" {
  var player = Player {}
  _ = player.press("pe1exe")
  expect player.notice() == "Shelter failed: it was given up"
  if each(true, false) {
    screen = player.press("e2")
    expect screen.contains("Wall: 0 of 30 days") and not screen.contains("failed")
  }

  expect player.press("ny") == screen_after("pny")
}

test "a day after Ambition is granted among births and losses, only the notice still says so" {
  var player = Player {}, rng = random.new(1)
  _ = player.press("pe3f")
  while player.game.shop.docket.open is some(attempt) {
    spots = helpers.just_beyond(player.game.shop.sheet, attempt.petition.citizens[0])
    helpers.move_to(edit player.game.shop, rng.choice(spots) else panic("it has a border"))
    _ = player.press("h")
    helpers.pass_days(edit player.game.shop, 1)
  }

  helpers.pass_days(edit player.game.shop, 1)
  expect not player.press("").contains("Ambition is granted")
  expect player.notice() == "Ambition was granted"
  screens.check_notice(player.game)
}

test "a notice says that a citizen was lost" {
  var player = Player {}
  _ = player.press("pe1f")
  while player.open_kind() is not none { player.game.shop.step() }
  expect player.notice() == "Shelter failed: a citizen was lost"
  screens.check_notice(player.game)
}

test "the commission's card, a notice, what's under the hand and the offer show in full at 80 by 24" {
  var player = Player { game: app.with_cold_sheet(finished_chisel(), each(0..=6)) }
  _ = player.press("t")
  for _ in 0..each(0, 10) { player.game.shop.step() }
  screen = player.press("tpe1exei")
  screens.check_commission(player.game)
  screens.check_notice(player.game)
  expect screen.contains(offer) and screen.contains("arrows move") and screen.contains("q quit")
  expect screen.lines()[..21].all(line => not line.contains("…"))
}

const too_late = "it's too late Press e, then x, to give up"

fn Player.petition_says(self, words: Str) -> Bool { screens.sidebar_text(@game).contains(words) }

test "Wall's card says that it's too late once 30 cold days have passed, and it fails at 60" {
  var player = Player {}
  _ = player.press("pe2ff")
  helpers.pass_days(edit player.game.shop, 30)
  expect player.petition_says("Wall: 0 of 30 days The furnace isn't hot")
  expect not player.petition_says("too late")

  player.game.shop.step()
  for keys in ["", "ff", "c", "cf"] {
    screen = player.press(keys)
    expect player.petition_says("Wall: {too_late}") and player.petition_says("30 days left")
    expect ["of 30 days", "isn't hot", "water is on"].all(part => not screen.contains(part))
  }

  helpers.pass_tenths(edit player.game.shop, 299)
  expect player.open_kind() == :wall
  helpers.pass_tenths(edit player.game.shop, 1)
  expect player.notice() == "Wall failed: it ran out of time"
}

test "it isn't too late for Shelter with the furnace just turned off, until any time passes" {
  var player = Player { game: app.with_cold_sheet(helpers.with_walled_citizens(), 0) }
  _ = player.press("pfe1")
  helpers.pass_days(edit player.game.shop, 10)
  _ = player.press("f")
  helpers.pass_days(edit player.game.shop, 25)
  expect player.petition_says("Shelter: 25 of 30 days") and player.petition_says("25 days left")

  expect not player.press("f").contains("too late")
  expect player.petition_says("Shelter: 25 of 30 days The furnace isn't hot")
  player.game.shop.step()
  expect player.petition_says("Shelter: {too_late}")
}

test "it's never too late for Ambition" {
  var player = Player {}
  _ = player.press("pe3ff")
  helpers.pass_days(edit player.game.shop, 59)
  expect player.petition_says("1 day left") and not player.petition_says("too late")
}

// Fewer than 30 days.
type Endured = Int where 0 <= it < 1800
type Idle = Int where 0 <= it < 3600

test "whatever its days, a card says that it's too late exactly when it can no longer be won" (
  kind: Kind,
  endured: Endured,
  idle: Idle,
  furnace: workshop.Furnace,
  jet: workshop.Jet,
) {
  set_time_limit(120s)
  for steps_lost in [idle, 1800, 1801] {
    // Otherwise its 60 days are over, and it has no card.
    if steps_lost + endured >= 3600 { continue }
    var game = App.new(1)
    while game.shop.furnace != furnace { game.shop.turn_furnace() }
    game.shop.toggle_jet(jet)
    petition = game.shop.docket.on_offer(game.shop.sheet)[Int(kind)]
    game.shop = workshop.with_petition(game.shop, petition, steps_lost + endured, endured)
    screens.check_petition(game)
  }
}

// The chisel can spare 453 impurities.
fn chisel_with_impurities(count: Size) -> sheet.Sheet {
  var metal = finished_chisel()
  for spot in helpers.spots_where(spot => spot % 52 < 48).last_items(count) {
    metal.add_impurity(spot)
  }

  metal
}

fn with_grain(take metal: sheet.Sheet, spots: [grid.Spot]) -> sheet.Sheet {
  helpers.plant_grain(edit metal, spots)
  metal
}

test "beside any advice on the chisel, Shelter's card shows in full when it's too late, and so does its notice" {
  set_time_limit(120s)
  (words, metal) = match each(0..8) {
    0 => ("Ready!", finished_chisel())
    1 => ("Now make it all cold.", finished_chisel())
    2 => (spoiled, chisel_with_impurities(454))
    3 => (take_it_back, chisel_with_impurities(453))
    4 => (too_little, with_grain(chisel_with_impurities(453), [first_landing()[0], 4 * 52]))
    5 => ("Hammer along", helpers.with_areas([21, 21, 21]))
    6 => ("one piece", with_grain(finished_chisel(), helpers.spots_where(spot => spot % 52 == 30)))
    else => (
      "Torch a big",
      with_grain(finished_chisel(), helpers.spots_where(spot => 30 <= spot % 52 < 48)),
    )
  }

  var player = Player { game: app.with_cold_sheet(metal, 4) }
  if words.starts_with("Now") {
    _ = player.press("t")
    for _ in 0..10 { player.game.shop.step() }
  }

  shelter = Petition { kind: :shelter, citizens: player.game.shop.sheet.ranking()[1..4] }
  player.game.shop = workshop.with_petition(player.game.shop, shelter, steps_run: 1801)
  _ = player.press(each("pi", "pffi"))
  expect player.petition_says("Shelter: {too_late}")
  screens.check_petition(player.game)

  for keys in ["", "exe"] {
    screen = player.press(keys)
    expect player.card_says(words) and screen.contains("u take back")
    expect screen.contains("arrows move") and screen.contains("q quit")
    expect screen.lines()[..19].all(line => not line.contains("…"))
    screens.check_commission(player.game)
  }

  screens.check_notice(player.game)
}

// Each is a column and a row.
fn impurity_places(shop: Workshop) -> List<(Int, Int)> {
  spots = helpers.spots_where(spot => shop.sheet.cells[spot] is :impurity)
  spots.map(spot => (grid.column(spot), grid.row(spot))).sorted()
}

test "after u, the next pinch lands afresh" {
  var player = Player {}
  _ = player.press("pi")
  expect impurity_places(player.game.shop) == [(22, 17), (22, 18), (25, 18), (29, 16)]
  _ = player.press("ui")
  expect impurity_places(player.game.shop) == [(22, 16), (22, 18), (28, 18), (30, 20)]
}

test "the news cuts off a long entry, and the chronicle's page wraps it" {
  var player = Player {}
  expect player.press("pe1exe").lines()[21]
    == "Day 1  Shelter fails, as it is given up. It was for Peg Anvil, Teo Bellows and …"

  page = player.press("\t").lines()[2..22].map(line => prose(line))
  expect player.game.shop.town.chronicle.size == 4
  expect page.count(line => not line.is_empty()) == 5 and page[4] == "and Ada Copper."
}

test "a delivery doesn't make the pinch final, and u doesn't undo the delivery" {
  var player = Player {}
  _ = player.press("p" + "s".repeat(8) + "a".repeat(13) + "hdd".repeat(14) + "p")
  player.wait(4)
  _ = player.press("ff")
  player.wait(3)
  screen = player.press("p" + "w".repeat(12) + "a".repeat(12) + "i\r")
  expect ["Commission 2 of 6", ", 4 impurities", offer].all(part => screen.contains(part))

  after = player.press("u")
  expect after.contains(", 0 impurities") and after.contains("Commission 2 of 6")
}

test "the key bar highlights the torch, the water and the pause, only while they're on" {
  var player = Player {}
  for (keys, lit) in [("", ""), ("t", "torch"), ("c", "cool"), ("p", "cool pause"), ("cp", "")] {
    expect prose(ui.highlighted_text(player.frame_after(keys))) == lit
  }
}

test "beside the chisel that's too hot, a failure's notice takes the oldest survivor's place at 24 rows" {
  rows = each(24, 25)
  var player = Player {
    game: app.with_cold_sheet(finished_chisel(), 4),
    session: ui.Session.new((80, rows)),
  }

  _ = player.press("t")
  for _ in 0..10 { player.game.shop.step() }
  screen = player.press("tpe1exe")
  expect ["Hottest spot", "Shelter failed:", "it was given up"].all(part => screen.contains(part))
  expect screen.lines().count(line => line.starts_with("Day ")) == 3
  expect not screen.contains("take back") and screen.contains("Oldest survivor") == (rows == 25)
}
