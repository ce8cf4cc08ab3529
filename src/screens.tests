// Reads the screen as a player would, and checks it against facts that are worked out afresh from
// the cells and the chronicle. The commissions are written out from README.md.
import extra/term_ui as ui
import extra/tui { Frame }
import ./app { App }
import ./helpers { spots_where }
import ./petitions { Attempt }
import ./sheet { Cell, Sheet }
import ./view
import ./workshop { Workshop }

fn frame_of(take game: App, rows: Size = 24) -> Frame {
  var session = ui.Session.new((80, rows))
  session.render((edit provider) => with ui.View = edit provider { view.show(edit game, true) })
}

// The lines to the right of the picture.
fn sidebar_of(frame: Frame, rows: Size = 18) -> List<Text> {
  frame.text().lines()[1..rows + 1].map(line => {
    line.pad_end(53).char_list()[53..].map(letter => "{letter}").join("")
  })
}

// The lines of the cards above what's under the hand. A card that isn't on the screen has none.
data Cards { commission: List<Text>, petition: List<Text> = [], notice: List<Text> = [] }

fn cards_of(frame: Frame) -> Cards {
  sidebar = sidebar_of(frame, rows: 21)
  end = sidebar.find_where(line => line.starts_with("Here: "))
    else panic("what's under the hand shows")
  titles = ["Shelter", "Wall", "Ambition"]
  start = sidebar[..end].find_where(line => titles.any(title => line.starts_with(title))) else end
  (commission, rest) = (sidebar[..start], sidebar[start..end])
  is_open = titles.any(title => sidebar[start].starts_with("{title}: "))
  if is_open { Cards { commission, petition: rest } } else { Cards { commission, notice: rest } }
}

// Each of these gives one card's words, as one line.
pub fn commission_text(game: App) -> Text { cards_of(frame_of(game)).commission.join(" ").trim() }
pub fn petition_text(game: App) -> Text { cards_of(frame_of(game)).petition.join(" ") }
pub fn notice_text(game: App) -> Text { cards_of(frame_of(game)).notice.join(" ") }

fn count_areas(sheet: Sheet) -> Map<Int, Int> {
  var areas = Map<Int, Int>()
  for cell in sheet.cells {
    if cell is :metal(id) { areas.increment(id) }
  }

  areas
}

// The size of each group of metal cells, by its first cell. Each cell starts with its own label,
// and joined neighbors take the lower of their two until nothing changes.
fn group_sizes(sheet: Sheet, are_joined: fn(Cell, Cell) -> Bool) -> Map<Int, Int> {
  metal = spots_where(spot => sheet.cells[spot] is :metal(_))
  across = metal.filter(spot => spot % 52 < 51).map(spot => (spot, spot + 1))
  down = metal.filter(spot => spot / 52 < 35).map(spot => (spot, spot + 52))
  joints = (across + down).filter(((a, b)) => are_joined(sheet.cells[a], sheet.cells[b]))

  var labels = List.filled_by(1872, spot => Int(spot))
  while joints.any(((a, b)) => labels[a] != labels[b]) {
    for (a, b) in joints {
      labels[a] = min(labels[a], labels[b])
      labels[b] = labels[a]
    }
  }

  var sizes = Map<Int, Int>()
  for spot in metal { sizes.increment(labels[spot]) }
  sizes
}

fn largest_group(sheet: Sheet, are_joined: fn(Cell, Cell) -> Bool) -> Int {
  group_sizes(sheet, are_joined).values().max() else 0
}

pub fn count_largest_piece(sheet: Sheet) -> Int { largest_group(sheet, (a, b) => a == b) }

fn crystal_holder(game: App) -> Text {
  sizes = group_sizes(game.shop.sheet, (a, b) => a == b)
  largest = sizes.values().max()
  holders = sizes.keys()
    .filter(spot => sizes[spot] == largest)
    .filter_map(spot => game.shop.sheet.grain_at(spot))
  if holders.min() is some(elder) { "■ {game.shop.town.name(elder)}" } else { "nobody" }
}

table Goal | label: Str {
  top      | "Fine top edge"
  right    | "Fine right edge"
  bottom   | "Fine bottom edge"
  crystal  | "Largest crystal"
}

const orders: List<(Text, List<(Goal, Int)>)> = [
  ("A knife for the cook", [(:bottom, 60)]),
  ("A gem for the jeweler", [(:crystal, 40)]),
  ("A sword for the captain", [(:top, 70), (:bottom, 70)]),
  ("A turbine for the aviator", [(:crystal, 75)]),
  ("A chisel for the mason", [(:right, 75), (:crystal, 70)]),
  ("A mirror for the stargazer", [(:crystal, 97)]),
]

fn Goal.wants_fine(self, column: Int, row: Int) -> Bool {
  match self {
    :top => row <= 3
    :right => column >= 48
    :bottom => row >= 32
    :crystal => false
  }
}

fn Goal.percent(self, sheet: Sheet) -> Int {
  if self is :crystal { return 100 * count_largest_piece(sheet) / 1872 }
  areas = count_areas(sheet)
  edge = spots_where(spot => @wants_fine(spot % 52, spot / 52))
  100 * edge.count(spot => sheet.cells[spot] is :metal(id) and areas[id] <= 20) / edge.size
}

pub fn check_commission(game: App) {
  frame = frame_of(game)
  card = cards_of(frame).commission
  sheet = game.shop.sheet
  (piece, goals) = orders.get(game.delivered) else {
    expect card[0] == "Master of the guild"
    return check_dots(frame, sheet, [])
  }

  expect card[0] == "Commission {game.delivered + 1} of 6" and card[1] == piece
  var line = 2
  for (goal, target) in goals {
    check_goal(frame, line, goal, goal.percent(sheet), target)
    line += 2
    if goal is :crystal {
      expect card[line] == "Held by {crystal_holder(game)}"
      line += 1
    }
  }

  expected = advice_for(game, goals)
  if expected == "Now make it all cold" {
    degrees = List.filled_by(1872, spot => game.shop.temperatures.at(spot)).sorted()
    expect card[line] == "Hottest spot {degrees[1871]}°C"
    line += 1
  }

  advice = card[line..].join(" ").trim()
  expect advice.starts_with(expected) and advice.ends_with(".")
  check_dots(frame, sheet, goals.map(((goal, _)) => goal))
}

// A goal has a line of the sidebar, and a bar below it. Both turn green once it's met.
fn check_goal(frame: Frame, line: Size, goal: Goal, percent: Int, target: Int) {
  card = sidebar_of(frame)
  expect card[line] == "{goal.label} {percent}%"
  expect card[line + 1].ends_with(" needs {target}%")
  expect card[line + 1].count("█") == 17 * min(percent, target) / target
  for runs in frame.runs()[line + 1..line + 3] {
    expect runs.any(run => run.style.color is :green) == (percent >= target)
  }
}

// Whether a perfect smith could still meet every goal. Each edge is given cells of metal until it
// has enough, and the crystal gets all the rest, or as much as one stretch of metal can hold.
fn has_enough_metal(sheet: Sheet, goals: [(Goal, Int)]) -> Bool {
  var spare = spots_where(spot => sheet.cells[spot] is :metal(_))
  for (goal, target) in goals.filter(((goal, _)) => goal is not :crystal) {
    size = spots_where(spot => goal.wants_fine(spot % 52, spot / 52)).size
    var fine = 0
    while 100 * fine / size < target {
      at = spare.find_where(spot => goal.wants_fine(spot % 52, spot / 52)) else return false
      _ = spare.swap_remove(at)
      fine += 1
    }
  }

  room = min(spare.size, largest_group(sheet, (a, b) => a is :metal(_) and b is :metal(_)))
  goals.all(((goal, target)) => goal is not :crystal or 100 * room / 1872 >= target)
}

// One grain, around all the impurities but those that the latest pinch took from the living.
fn lasting_impurities(shop: Workshop) -> Sheet {
  living = count_areas(shop.sheet)
  var sheet = Sheet.single_crystal()
  for spot in spots_where(spot => shop.sheet.cells[spot] is :impurity) {
    may_go = shop.pinch is some(latest) and latest.owners.get(spot) is some(id) and living.has(id)
    if not may_go { sheet.add_impurity(spot) }
  }

  sheet
}

fn advice_for(game: App, goals: [(Goal, Int)]) -> Text {
  if not has_enough_metal(game.shop.sheet, goals) {
    if not has_enough_metal(lasting_impurities(game.shop), goals) { return "Too many impurities" }
    var obedient = copy game.shop
    obedient.take_back_pinch()
    if has_enough_metal(obedient.sheet, goals) { return "This can't be finished unless" }
    return "This can't be finished yet. Too little of the pinch can go back for now."
  }

  for (goal, target) in goals {
    if goal.percent(game.shop.sheet) >= target { continue }
    if goal is not :crystal { return "Hammer along the edge" }
    is_cut = count_areas(game.shop.sheet).any((_, area) => 100 * area / 1872 >= target)
    return if is_cut { "The crystal has to be in one piece" } else { "Torch a big grain" }
  }

  is_cold = spots_where(spot => game.shop.temperatures.at(spot) >= 300).is_empty()
  if is_cold { "Ready!" } else { "Now make it all cold" }
}

// A character shows two cells, and has a dot if either needs work, unless the other is an impurity,
// or a name, a star or the hand is written there.
fn check_dots(frame: Frame, sheet: Sheet, goals: [Goal]) {
  areas = count_areas(sheet)
  for line, text in frame.text().lines()[1..19] {
    for column, letter in text.char_list()[..52] {
      if letter is 'A'..='Z' | 'a'..='z' | '+' | '*' { continue }
      needs_work = [2 * line, 2 * line + 1].any(row => {
        goals.any(goal => goal.wants_fine(column, row))
          and sheet.cells[52 * row + column] is :metal(id)
          and areas[id] > 20
      })

      has_impurity =
        [2 * line, 2 * line + 1].any(row => sheet.cells[52 * row + column] is :impurity)
      expect (letter == '·') == (needs_work and not has_impurity)
    }
  }
}

data Citizen { id: Int, name: Text, area: Int, age: Int }

// The living, in the order of their birth.
fn citizens_of(game: App) -> List<Citizen> {
  town = game.shop.town
  var births = List<(Int, Int)>()
  for entry in town.chronicle {
    if entry.event is :founded(count) {
      births += List.filled_by(count, id => (Int(id), Int(entry.day)))
    }

    if entry.event is :born(child, _) { births.push((child, entry.day)) }
  }

  areas = count_areas(game.shop.sheet)
  births.filter_map(((id, day)) => {
    some(Citizen { id, name: town.name(id), area: try areas.get(id), age: town.today - day })
  })
}

fn Citizen.cells(self) -> Text { @area.with_noun("cell", "cells") }
fn Citizen.days(self) -> Text { @age.with_noun("day", "days") }

fn card_of(citizen: Citizen?, absent: Str) -> List<Text> {
  shown = citizen else return [absent, ""]
  ["■ {shown.name}", "  {shown.cells()}, {shown.days()}"]
}

// The words on each line inside a page's frame, on a terminal that has room for `count` and one
// more.
fn page_lines(take game: App, page: app.Page, count: Size) -> List<Text> {
  game.page = page
  frame_of(game, rows: count + 5).text().lines()[2..count + 3].map(line => {
    line.replace("│", "").replace("█", "").replace("░", "").words().list().join(" ")
  })
}

pub fn check_town(game: App) {
  check_sheet_page(game)
  check_census(game)
  check_chronicle(game)
}

fn check_sheet_page(game: App) {
  (shop, citizens, frame) = (game.shop, citizens_of(game), frame_of(game))
  metal = citizens.sum(citizen => citizen.area)
  expect frame.text().lines()[0]
    == "The City of Crystals  Day {shop.town.today}  {citizens.size.with_noun("citizen", "citizens")} on "
      + "{metal.with_noun("cell", "cells")}, {(1872 - metal).with_noun("impurity", "impurities")}"

  sidebar = sidebar_of(frame)
  check_under_hand(game, sidebar[12..15])
  expect sidebar[15] == "Oldest survivor"
  expect sidebar[16..18] == card_of(citizens.first(), "Nobody")
}

fn check_under_hand(game: App, lines: [Text]) {
  shop = game.shop
  degrees = shop.temperatures.at(shop.hand)
  citizens = citizens_of(game)
  here = citizens.first_where(citizen => shop.sheet.cells[shop.hand] == :metal(citizen.id))
  expect lines[0] == if degrees < 300 { "Here: {degrees}°C, cold" } else { "Here: {degrees}°C" }
  expect lines[1..] == card_of(here, "An impurity")
}

// Plays Shelter or Wall to its end, with the furnace hot and nobody lost.
fn could_be_granted(take attempt: Attempt, sheet: Sheet) -> Bool {
  while attempt.outcome(sheet) is none { attempt = attempt.after_step(:hot, :off) }
  attempt.outcome(sheet) == :granted
}

// The open petition's card, what's under the hand, the offer and the latest news are all there.
pub fn check_petition(game: App) {
  attempt = game.shop.docket.open else panic("a petition is open")
  (citizens, frame) = (citizens_of(game), frame_of(game))
  named = attempt.petition.citizens.flat_map(id => citizens.filter(citizen => citizen.id == id))
  lines = named.map(citizen => "■ {citizen.name} {citizen.cells()}")
  rival = citizens.filter(citizen => not named.has(citizen)).sorted_by(citizen => -citizen.area)[0]

  reason: List<Text> = match (attempt.petition.kind, game.shop.furnace, game.shop.jet) {
    (:shelter | :wall, :off | :warm, _) => ["The furnace isn't hot"]
    (:wall, _, :water) => ["The water is on"]
    else => []
  }

  title = attempt.petition.kind.title
  top: List<Text> = if attempt.petition.kind is :ambition
      or could_be_granted(attempt, game.shop.sheet) {
    ["{title}: {attempt.steps_endured / 60} of 30 days"] + reason
  } else {
    ["{title}: it's too late", "Press e, then x, to give up"]
  }

  expected: List<Text> = match attempt.petition.kind {
    :shelter => top + lines
    :wall => List.filled(3 - top.size, "") + top + lines
    :ambition => [
      "Ambition: be the largest",
      lines[0],
      "Largest rival",
      "■ {rival.name} {rival.cells()}",
    ]
  }

  // Only the chisel, when it's too hot, leaves no room for Shelter's reason but the row of the
  // news.
  has_news = not (expected.size == 5 and game.delivered == 4 and frame.text().contains("Hottest"))
  sidebar = sidebar_of(frame, rows: if has_news { 20 } else { 21 }).last_items(expected.size + 5)
  (card, below) = (sidebar[..expected.size], sidebar[expected.size..])

  gained = 1872 - citizens.sum(citizen => citizen.area) - attempt.impurities_at_start
  expect card == expected
  expect below[0] == "{(3600 - attempt.steps_run).ceil_div(60).with_noun("day", "days")} left"
  expect below[1] == "{(24 - gained).with_noun("impurity", "impurities")} to spare"
  check_under_hand(game, below[2..])
  expect frame.text().lines()[19].first_bytes(52).trim() == offer_of(game.shop).join("")
  if not has_news { return }

  town = game.shop.town
  latest = town.chronicle[town.chronicle.size - 1]
  expect frame.text()
    .lines()[21]
    .starts_with("Day {latest.day}  {town.tell(latest.event)}".first_bytes(78))
}

// The lines of a notice, for the latest ending in the chronicle.
fn notice_of(game: App) -> List<Text> {
  if game.shop.docket.notice is none { return [] }
  events = game.shop.town.chronicle.map(entry => entry.event)
  some(:petition_ended(petition, outcome)) =
    events.last_where(event => event is :petition_ended(_, _)) else panic("a petition has ended")
  title = petition.kind.title
  match outcome {
    :granted => ["{title} was granted"]
    :lost(_) => ["{title} failed:", "a citizen was lost"]
    :too_many_impurities => ["{title} failed:", "too many impurities"]
    :out_of_time => ["{title} failed:", "it ran out of time"]
    :given_up => ["{title} failed:", "it was given up"]
  }
}

// The notice, what's under the hand, the offer and the news are all there. So is the oldest
// survivor, unless the chisel is too hot and the notice has a reason.
pub fn check_notice(game: App) {
  (expected, frame) = (notice_of(game), frame_of(game))
  expect not expected.is_empty()
  has_oldest = not (expected.size == 2 and game.delivered == 4 and frame.text().contains("Hottest"))
  if has_oldest { check_sheet_page(game) }
  sidebar = sidebar_of(frame)[..if has_oldest { 15 } else { 18 }].last_items(expected.size + 3)
  expect sidebar[..expected.size] == expected
  check_under_hand(game, sidebar[expected.size..])

  offer = offer_of(game.shop)
  below = frame.text().lines()[19..22]
  expect below[..offer.size].join("") == offer.join("")
  expect below[offer.size..].all(line => line.starts_with("Day "))
}

// The line that offers to take back a pinch, if u would remove any impurity.
fn offer_of(take shop: Workshop) -> List<Text> {
  thrown = shop.pinch?.owners.size else return []
  before = shop.sheet.cells.count(cell => cell is :impurity)
  shop.take_back_pinch()
  removed = before - shop.sheet.cells.count(cell => cell is :impurity)
  if removed == 0 { return [] }
  if removed == thrown { return ["u take back the pinch"] }
  ["u take back {removed} of the pinch's {thrown} impurities"]
}

fn check_census(game: App) {
  citizens = citizens_of(game)
  expected = citizens.sorted_by(citizen => -citizen.area).map(citizen => {
    mark = if citizen == citizens[0] { " oldest" } else { "" }
    "■ {citizen.name} {citizen.cells()} {citizen.days()}{mark}"
  })

  expect page_lines(game, :census, expected.size) == expected + [""]
}

// Each line takes as many words as fit.
fn wrapped(text: Str, columns: Size) -> List<Text> {
  var lines = List<Text>()
  for word in text.split(' ') {
    if lines.last() is some(line) and line.size + 1 + word.size <= columns {
      lines[lines.size - 1] += " {word}"
    } else {
      lines.push(word)
    }
  }

  lines
}

fn cut_off(text: Str, columns: Size) -> Text {
  if text.size <= columns { "{text}" } else { "{text.first_bytes(columns - 1)}…" }
}

// The news cuts off a long entry. The chronicle's page wraps it, in the 77 columns that its frame
// and its scroll bar leave.
fn check_chronicle(game: App) {
  town = game.shop.town
  entries = town.chronicle.map(entry => "Day {entry.day}  {town.tell(entry.event)}")
  expected = entries.flat_map(entry => wrapped(entry, 77)).map(line => line.replace("  ", " "))
  expect page_lines(game, :chronicle, expected.size) == expected + [""]

  offer = offer_of(game.shop)
  news = entries.last_items(3 - offer.size).map(entry => cut_off(entry, 80))
  shown = frame_of(game).text().lines()[19..22].map(line => "{line}")
  expect shown.filter(line => not line.is_empty()) == offer + news
}
