// Reads a screen of 80 by 24 as a player would, and checks it against facts that are counted from
// the cells. The commissions are written out from README.md.
import extra/term_ui as ui
import extra/tui { Frame }
import ./app { App }
import ./helpers { spots_where }
import ./sheet { Sheet }
import ./view

fn frame_of(take game: App) -> Frame {
  var session = ui.Session.new((80, 24))
  session.render((edit provider) => with ui.View = edit provider { view.show(edit game, true) })
}

// The lines to the right of the picture.
fn sidebar_of(frame: Frame) -> List<Text> {
  frame.text().lines()[1..19].map(line => {
    line.pad_end(53).char_list()[53..].map(letter => "{letter}").join("")
  })
}

fn count_areas(sheet: Sheet) -> Map<Int, Int> {
  var areas = Map<Int, Int>()
  for cell in sheet.cells {
    if cell is :metal(id) { areas.increment(id) }
  }

  areas
}

table Goal | label: Str {
  top      | "Fine top edge"
  right    | "Fine right edge"
  bottom   | "Fine bottom edge"
  crystal  | "Largest crystal"
}

const orders: List<(Text, List<(Goal, Int)>)> = [
  ("A knife for the cook", [(:bottom, 60)]),
  ("A gem for the jeweler", [(:crystal, 40)]),
  ("A sword for the captain", [(:top, 70), (:bottom, 70)]),
  ("A turbine for the aviator", [(:crystal, 75)]),
  ("A chisel for the mason", [(:right, 75), (:crystal, 70)]),
  ("A mirror for the stargazer", [(:crystal, 97)]),
]

fn Goal.wants_fine(self, column: Int, row: Int) -> Bool {
  match self {
    :top => row <= 3
    :right => column >= 48
    :bottom => row >= 32
    :crystal => false
  }
}

fn Goal.percent(self, sheet: Sheet) -> Int {
  areas = count_areas(sheet)
  if self is :crystal { return 100 * (areas.values().max() else 0) / 1872 }
  edge = spots_where(spot => @wants_fine(spot % 52, spot / 52))
  100 * edge.count(spot => sheet.cells[spot] is :metal(id) and areas[id] <= 20) / edge.size
}

pub fn check_commission(game: App) {
  frame = frame_of(game)
  card = sidebar_of(frame)
  sheet = game.shop.sheet
  (piece, goals) = orders.get(game.delivered) else {
    expect card[0] == "Master of the guild"
    return check_dots(frame, sheet, [])
  }

  expect card[0] == "Commission {game.delivered + 1} of 6" and card[1] == piece
  for at, (goal, target) in goals {
    check_goal(frame, 2 + 2 * at, goal, goal.percent(sheet), target)
  }

  expect card[2 + 2 * goals.size].starts_with(advice_for(game, goals))
  check_dots(frame, sheet, goals.map(((goal, _)) => goal))
}

// A goal has a line of the sidebar, and a bar below it. Both turn green once it's met.
fn check_goal(frame: Frame, line: Size, goal: Goal, percent: Int, target: Int) {
  card = sidebar_of(frame)
  expect card[line] == "{goal.label} {percent}/{target}%"
  expect card[line + 1].count("█") == 27 * min(percent, target) / target
  for runs in frame.runs()[line + 1..line + 3] {
    expect runs.any(run => run.style.color is :green) == (percent >= target)
  }
}

fn advice_for(game: App, goals: [(Goal, Int)]) -> Text {
  for (goal, target) in goals {
    if goal.percent(game.shop.sheet) < target {
      return if goal is :crystal { "Torch a big grain" } else { "Hammer along the edge" }
    }
  }

  is_cold = spots_where(spot => game.shop.temperatures.at(spot) >= 300).is_empty()
  if is_cold { "Ready!" } else { "Now make it all cold" }
}

// A character shows two cells, and has a dot if either needs work, unless a name or the hand is
// written there.
fn check_dots(frame: Frame, sheet: Sheet, goals: [Goal]) {
  areas = count_areas(sheet)
  for line, text in frame.text().lines()[1..19] {
    for column, letter in text.char_list()[..52] {
      if letter is 'A'..='Z' | 'a'..='z' | '+' { continue }
      needs_work = [2 * line, 2 * line + 1].any(row => {
        goals.any(goal => goal.wants_fine(column, row))
          and sheet.cells[52 * row + column] is :metal(id)
          and areas[id] > 20
      })

      expect (letter == '·') == needs_work
    }
  }
}
