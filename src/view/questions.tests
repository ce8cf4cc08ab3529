const quit_question = "Quit the game?"
const melt_question = "Melt the city down?"

test "q asks first on every page, and in place of the other question, and then y quits" {
  var player = Player {}
  screen = player.press(each("", "\t", "\t\t", "?", "e", "n") + "q")
  expect not player.session.has_quit()
  expect screen.contains(quit_question) and not screen.contains(melt_question)
  expect screen.contains("The city and your commissions will be lost.")
  _ = player.press("y")
  expect player.session.has_quit() and player.game.shop.sheet == App.new(1).shop.sheet
}

test "time stops while it asks about quitting, and runs on after n" {
  var player = Player {}
  player.wait(1)
  before = copy player.game.shop
  _ = player.press("qqhid\t\r")
  player.wait(3)
  expect player.press("").contains(quit_question)
  shop = player.game.shop
  expect (shop.town.today, shop.hand, shop.sheet) == (before.town.today, before.hand, before.sheet)

  screen = player.press("n")
  expect not screen.contains(quit_question) and not screen.contains(melt_question)
  player.wait(2)
  expect player.game.shop.town.today == before.town.today + 2
}

test "n and Esc return to the same place on the same page, paused or running as it was" {
  keys = each("", "p", "\t", "\t\t", "p\t\t\x1b[F", "?")
  var player = Player {}, undisturbed = Player {}
  expect player.press(keys + "q" + each("n", "\x1b")) == undisturbed.press(keys)
  expect player.game.is_paused == undisturbed.game.is_paused and not player.session.has_quit()
}

test "the question about quitting listens for y, n and Esc alone, on a terminal of any size" {
  var player = Player { session: ui.Session.new(each((80, 24), (200, 60), (20, 3), (1, 1))) }
  asking = player.press(each("", "\t", "\t\t", "?", "e", "n") + "q")

  // A dialog also listens for the wheel, but main never asks the terminal for the mouse.
  for event in player.session.active_events().filter(event => event is :key(_, _)) {
    var next = copy player
    next.session.send_event(event)
    screen = next.press("")
    expect next.session.has_quit() == (event is :key(:char('y'), _))
    if event is :key(:char('n') | :escape, _) {
      expect next.game.question is none
    } else {
      expect next.game.question == :quit and screen == asking
    }
  }
}

test "q closes the question about melting, with nothing melted" {
  expect screen_after("inqn") == screen_after("i")
}

test "a city is melted down only if the player agrees" {
  expect screen_after("in").contains("Melt the city down?")
  expect screen_after(each("inn", "in\x1b", "iy")) == screen_after("i")
  expect screen_after("iny").contains(" 0 impurities") and screen_after("iny") != screen_after("")
}

test "melting the city down warns of the open petition, and fails it" {
  var player = Player {}
  _ = player.press("peq1n")
  expect player.open_kind() is none
  expect player.press("3n").contains("The open petition will fail.")
  _ = player.press("n")
  expect player.open_kind() == :ambition

  expect not player.press("ny").contains("*") and player.open_kind() is none
  expect player.press("\t") == screen_after("pny\t")
  expect player.press("e") == screen_after("pnye").replace("0 failed", "1 failed")

  expect not player.press("en").contains("will fail")
  expect player.press("ye").contains("0 granted, 1 failed")
}

test "after any keys, the city is lost only by y, in answer to a question" (choices: [u8; 5]) {
  set_time_limit(120s)

  // The city that has impurities is the one that's at stake. Only the second pinch can be taken
  // back.
  var player = Player {}
  var screen = player.press("ii")
  for choice in choices {
    is_asking = screen.contains(quit_question) or screen.contains(melt_question)
    var survivors = List<Player>()
    for event in player.session.active_events() {
      var next = copy player
      next.session.send_event(event)
      _ = next.press("")
      is_lost = next.session.has_quit() or next.game.shop.sheet.impurities == 0
      expect is_lost == (is_asking and event is :key(:char('y'), _))
      if not is_lost { survivors.push(next) }
    }

    player = survivors.swap_remove(choice % survivors.size)
    screen = player.press("")
  }
}
