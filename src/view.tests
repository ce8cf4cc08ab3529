// The tests of the screen as a whole, and the helpers that those in view/ share. Each part's own
// tests are beside it there.
import ./helpers
import ./screens

// Keys, for a hand that's where it starts.
const to_bottom_left = "s".repeat(8) + "a".repeat(13)
const hammer_the_edge = to_bottom_left + "hdd".repeat(14)

// Words on the screen.
const offer = "u take back the pinch"
const take_it_back = "unless the latest pinch is taken back."
const too_little = "Too little of the pinch can go back for now."
const spoiled = "Too many impurities to finish this. Press n for a new sheet."
const too_late = "it's too late Press e, then x, to give up"

// A Session runs the view with no terminal.
type Player { game: App = App.new(1), session: ui.Session = ui.Session.new((80, 24)) }

// Returns the screen after these keys are typed.
fn Player.frame_after(edit self, keys: Str) -> tui.Frame {
  @session.send_keys(keys, uses_alt: false)
  @session.render((edit provider) => with ui.View = edit provider { show(edit @game, true) })
}

// The same, as text.
fn Player.press(edit self, keys: Str) -> Text { @frame_after(keys).text() }

fn Player.wait(edit self, seconds: Size) { @wait_tenths(10 * seconds) }

fn Player.wait_tenths(edit self, tenths: Size) {
  _ = @press("")
  for _ in 0..tenths {
    @session.advance(100ms)
    _ = @press("")
  }
}

fn Player.open_kind(self) -> Kind? { @game.shop.docket.open?.petition.kind }

fn Player.area_of(self, name: Str) -> Int {
  shop = @game.shop
  shop.sheet.areas.keys().filter(id => shop.town.name(id) == name).sum(id => shop.sheet.area(id))
}

fn Player.commission_says(self, advice: Str) -> Bool {
  screens.commission_text(@game).contains(advice)
}

fn Player.petition_says(self, words: Str) -> Bool { screens.petition_text(@game).contains(words) }

fn screen_after(keys: Str) -> Text {
  var player = Player {}
  player.press(keys)
}

// The words inside a page's frame, as one line.
fn prose(screen: Str) -> Text { screen.replace("│", "").words().list().join(" ") }

// On a cold sheet that was laid out by hand, the first pinch always lands on the same cells.
fn first_landing() -> List<grid.Spot> {
  var trial = workshop.with_cold_sheet(Sheet.single_crystal())
  trial.sprinkle()
  helpers.spots_where(spot => trial.sheet.cells[spot] is :impurity)
}

test "the first screen fits 80 by 24" {
  screen = screen_after("")
  for part in [
    "Day 1", "48 citizens", "Oldest survivor", "48 founders", "furnace: warm", "q quit",
  ] {
    expect screen.contains(part)
  }

  expect not screen.contains("…")
}

test "README.md's steps deliver the first knife, whether the player is quick or slow" {
  set_time_limit(120s)
  seconds_to_react = each(0, 1, 10)
  var player = Player {}
  player.wait(seconds_to_react)
  expect player.press("p" + hammer_the_edge + "p").contains("A knife for the cook")
  player.wait(2)
  expect player.commission_says("Now make it all cold.")

  player.wait(seconds_to_react)
  _ = player.press("ff")
  player.wait(3)
  expect player.commission_says("Ready! Press Enter to deliver it.")

  expect player.press("\r")
    .contains("A knife for the cook is delivered, and the city rings its bells.")
  expect player.commission_says("Commission 2 of 6 A gem for the jeweler")
}

test "Tab turns the pages, and Esc goes back to the sheet" {
  expect screen_after("\t").contains("The town chronicle")
  expect screen_after("\t\t").contains("The census")
  expect screen_after("?").contains("How to play")
  expect screen_after(each("\t\t\t", "\t\x1b", "??")) == screen_after("")
}

test "any keys work on a terminal of any size" (columns: u8, rows: u8, choices: [u8; 12]) {
  var player = Player { session: ui.Session.new((columns, rows / 4)) }
  _ = player.press("")
  for choice in choices {
    events = player.session.active_events()
    player.session.send_event(events[choice % events.size])
    _ = player.press("")
  }
}

test "a day passes each second, unless the game is paused" {
  var player = Player {}
  player.wait(2)
  expect player.game.shop.town.today == 3
  _ = player.press("p")
  player.wait(2)
  expect player.game.shop.town.today == 3
}

test "nothing happens to the sheet while the player reads" {
  var player = Player {}
  _ = player.press(each("\t", "\t\t", "?", "e", "n") + "hit")
  player.wait(2)
  expect player.press("\x1b") == screen_after("")
}

test "a petition's time stops with the game's, and switching meanwhile costs nothing" {
  var player = Player { game: app.with_cold_sheet(helpers.with_walled_citizens(), 0) }
  _ = player.press("ffe2")
  player.wait(1)
  for (stop, resume) in [("pfc", "ffcp"), ("\t\t", "\t"), ("e", "e"), ("q", "n"), ("n", "n")] {
    _ = player.press(stop)
    player.session.advance(1m)
    _ = player.press("")
    _ = player.press(resume)
  }

  player.wait(1)
  expect player.game.shop.docket.open is some(wall)
    and (wall.steps_run, wall.steps_endured) == (120, 120)
}
