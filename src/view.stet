// What the screen shows, and what each key does.
part pages, petition_view

import extra/term_ui as ui
import extra/tui { Key, Run, Style }
import ./app { App }
import ./commissions { Verdict, Wish, order_book }
import ./docket { Notice }
import ./grid { Side }
import ./growth
import ./petitions { Attempt, Hindrance, Kind, Petition }
import ./picture
import ./pieces
import ./pinch
import ./sheet { GrainId }
import ./town { Entry, Event, Town }
import ./workshop { Workshop }

const sidebar_width = 27
const news_rows = 3

// The rows that a commission, a petition's card or notice, and what's under the hand need together,
// unless the first two are both at their longest.
const rows_with_card = 20
const rows_with_notice = 15
const oldest_survivor_rows = 3

// The cells that the hand moves for one key.
const stride = 2

const heading = Style { color: :yellow, bold: true }
const muted = Style { dim: true }
const petition_news = Style { color: :magenta, bold: true }

table movement_keys(side: Side) -> (Key, Key) {
  :north => (:up, :char('w'))
  :east  => (:right, :char('d'))
  :south => (:down, :char('s'))
  :west  => (:left, :char('a'))
}

// This runs again after every key or timer, so the state may change only inside a handler.
pub fn show(edit game: App, has_color: Bool) {
  // No key starts a whole game afresh, which would lose the city without the question.
  claim never uses App.new

  // **No key but Ctrl-C loses the city until the player has answered y.**
  claim before ui.quit { ui.is_pressed(:char('y')) returned true }
  claim before App.melt_down { ui.is_pressed(:char('y')) returned true }

  title_bar(game.shop)
  match game.page {
    :sheet => sheet_page(game, has_color)
    :chronicle => chronicle_page(game.shop.town)
    :census => census_page(game.shop)
    :help => help_page()
    :petitions => petitions_page(game.shop)
  }

  if game.page is :sheet {
    sheet_key_bar(game)
    handle_sheet_keys(edit game)
  } else {
    reading_key_bar(game)
  }

  if game.page is :petitions { handle_petition_keys(edit game) }
  if ui.is_pressed(:tab) { game.page = game.page.next }
  if ui.is_pressed(:escape) { game.page = :sheet }
  if ui.is_pressed(:char('?')) { game.toggle_page(:help) }
  if ui.is_pressed(:char('e')) { game.toggle_page(:petitions) }

  if ui.is_pressed(:char('q')) { game.question = :quit }
  match game.question {
    some(:melt) => melt_dialog(edit game)
    some(:quit) => quit_dialog(edit game)
    none => {}
  }

  if game.is_running() and ui.every("tick", app.tick) { game.advance() }
}

fn handle_sheet_keys(edit game: App) {
  handle_tool_keys(edit game.shop)
  if ui.is_pressed(:enter) { game.deliver() }
  if ui.is_pressed(:char('p')) { game.is_paused = not game.is_paused }
  if ui.is_pressed(:char('n')) { game.question = :melt }
}

fn melt_dialog(edit game: App) {
  ui.dialog("melt", "Melt the city down?", gap: 1, () => {
    ui.text(
      "Its citizens and its chronicle will be lost. Your commissions carry on with a fresh sheet."
    )
    if game.shop.docket.open is not none { ui.text("The open petition will fail.", style: heading) }
    ui.row(gap: 2, () => {
      key_hint("y", "melt it")
      key_hint("n", "keep it")
    })

    if ui.is_pressed(:char('y')) { game.melt_down() }
    if ui.is_pressed(:char('n')) or ui.is_pressed(:escape) { game.question = none }
    if ui.is_pressed(:char('q')) { game.question = :quit }
  })
}

fn quit_dialog(edit game: App) {
  // A dialog would still leave term_ui its own keys, such as Page Down and Ctrl-Z.
  ui.intercept_keys(event => {
    not (event is :key(:char('y' | 'n') | :escape, :plain) | :key(:char('c'), :ctrl))
  })

  ui.dialog("quit", "Quit the game?", gap: 1, () => {
    ui.text("The city and your commissions will be lost.")
    ui.row(gap: 2, () => {
      key_hint("y", "quit")
      key_hint("n", "keep playing")
    })

    if ui.is_pressed(:char('y')) { ui.quit() }
    if ui.is_pressed(:char('n')) or ui.is_pressed(:escape) { game.question = none }
  })
}

fn handle_tool_keys(edit shop: Workshop) {
  for side in Side.all {
    (arrow, letter) = movement_keys(side)
    if ui.is_pressed(arrow) or ui.is_pressed(letter) { shop.move_hand(side, stride) }
  }

  if ui.is_pressed(:char('t')) { shop.toggle_jet(:torch) }
  if ui.is_pressed(:char('c')) { shop.toggle_jet(:water) }
  if ui.is_pressed(:char('h')) { shop.hammer() }
  if ui.is_pressed(:char('i')) { shop.sprinkle() }
  if ui.is_pressed(:char('u')) { shop.take_back_pinch() }
  if ui.is_pressed(:char('f')) { shop.turn_furnace() }
  if ui.is_pressed(:char('r')) { shop.change_reach() }
}

fn sheet_key_bar(game: App) {
  shop = game.shop
  ui.row(gap: 2, () => {
    key_hint("arrows", "move")
    key_hint("t", "torch", is_on: shop.jet is :torch)
    key_hint("c", "cool", is_on: shop.jet is :water)
    key_hint("h", "hammer")
    key_hint("i", "impurities")
    key_hint("r", "reach")
    key_hint("f", "furnace: {shop.furnace.name}")
  })

  ui.row(gap: 2, () => {
    key_hint("enter", "deliver")
    key_hint("p", "pause", is_on: game.is_paused)
    key_hint("tab", game.page.next.name)
    key_hint("e", "petitions")
    key_hint("n", "new sheet")
    key_hint("?", "help")
    key_hint("q", "quit")
  })
}

fn reading_key_bar(game: App) {
  ui.row(gap: 2, () => {
    if game.page is :petitions { petition_key_hint(game.shop) }
    key_hint("arrows", "scroll")
    key_hint("tab", game.page.next.name)
    key_hint("e", if game.page is :petitions { "close" } else { "petitions" })
    key_hint("esc", "back")
    key_hint("q", "quit")
  })
}

fn key_hint(key: Str, action: Str, is_on: Bool = false) {
  ui.styled_text(
    [Run { text: "{key} ", style: heading }, Run { text: action, style: Style { reverse: is_on } }],
    wraps: false,
  )
}

fn title_bar(shop: Workshop) {
  citizens = shop.sheet.areas.size.with_noun("citizen", "citizens")
  impurities = shop.sheet.impurities.with_noun("impurity", "impurities")
  ui.row(gap: 2, () => {
    ui.label("The City of Crystals", style: heading)
    ui.label("Day {shop.town.today}")
    ui.label("{citizens} on {cells(shop.sheet.areas.values().sum())}, {impurities}", style: muted)
  })
}

// The sheet, with a sidebar beside it and the latest news below. On a short screen, the oldest
// survivor and then the older news give way to a petition's card or notice. The picture keeps its
// size.
fn sheet_page(game: App, has_color: Bool) {
  ui.with_size((columns, rows) => {
    (width, height) =
      picture.size_within(max(columns - sidebar_width - 1, 0), max(rows - news_rows, 0))
    has_card = game.shop.docket.open is not none
    has_petition = has_card or game.shop.docket.notice is not none
    extra_rows = Int(has_longest_cards(game))
    spare_rows = rows - extra_rows - if has_card { rows_with_card } else { rows_with_notice }
    shows_oldest = not has_petition or spare_rows >= news_rows + oldest_survivor_rows
    news_shown = if has_petition { spare_rows.clamp(1 - extra_rows, news_rows) } else { news_rows }

    // The offer is just below the picture. If there's no free row, it takes the oldest news's.
    offer = take_back_offer(game.shop)
    has_free_row = news_shown < news_rows or height + news_shown < rows

    ui.row(height: :fill, gap: 1, () => {
      ui.column(width: :fixed(width), () => {
        ui.canvas(
          height: :fixed(height),
          (edit frame) => picture.draw(edit frame, game.shop, game.edges_wanted(), has_color),
        )
        if has_free_row and offer is some(action) { key_hint("u", action) }
      })

      ui.column(width: :fill, () => sidebar(game, shows_oldest))
    })

    ui.column(height: :fixed(news_shown), () => {
      var entries = news_shown
      if not has_free_row and offer is some(action) {
        key_hint("u", action)
        entries -= 1
      }

      for entry in game.shop.town.chronicle.last_items(entries) {
        chronicle_line(game.shop.town, entry, wraps: false)
      }
    })
  })
}

// Shelter's card has a warning, or a notice has a reason, and the commission's card has an edge, a
// crystal and the hottest spot.
fn has_longest_cards(game: App) -> Bool {
  shop = game.shop
  has_extra_line = if shop.docket.open is some(attempt) {
    attempt.petition.kind is :shelter and petition_warning(shop, attempt) is not none
  } else {
    shop.docket.notice is some(notice) and notice.outcome is not :granted
  }

  has_extra_line
    and game.commission() is some(order)
    and order.wishes is [:fine_edge(_, _), :giant(_)]
    and game.verdict() == :too_hot
}

fn take_back_offer(shop: Workshop) -> Text? {
  latest = try shop.pinch
  count = shop.cells_to_take_back()
  if count == 0 { return none }
  if count == latest.owners.size { return "take back the pinch" }
  "take back {count} of the pinch's {latest.owners.size} impurities"
}

fn sidebar(game: App, shows_oldest: Bool) {
  commission_card(game)
  ui.spacer()

  shop = game.shop
  if shop.docket.open is some(attempt) { petition_card(shop, attempt) }
  if shop.docket.notice is some(notice) { petition_notice(notice) }
  degrees = shop.temperatures.at(shop.hand)
  ui.label("Here: {degrees}°C{if growth.is_cold(degrees) { ", cold" } else { "" }}", style: heading)
  citizen_card(shop, shop.sheet.grain_at(shop.hand), absent: "An impurity")
  if not shows_oldest { return }
  ui.label("Oldest survivor", style: heading)
  citizen_card(shop, shop.town.oldest(), absent: "Nobody")
}

table edge_name(side: Side) -> Str {
  :north => "top"
  :east  => "right"
  :south => "bottom"
  :west  => "left"
}

table advice(verdict: Verdict, wish: Wish, is_in_pieces: Bool) -> Str {
  :accepted         | _                | _     => "Ready! Press Enter to deliver it."
  :too_hot          | _                | _     => "Now make it all cold. Turn off the torch and furnace, and cool the hot spots."
  :spoiled          | _                | _     => "Too many impurities to finish this. Press n for a new sheet."
  :blocked_by_pinch | _                | _     => "This can't be finished unless the latest pinch is taken back."
  :blocked_for_now  | _                | _     => "This can't be finished yet. Too little of the pinch can go back for now."
  :unfinished       | :fine_edge(_, _) | _     => "Hammer along the edge, and keep it gently warm."
  :unfinished       | :giant(_)        | true  => "The crystal has to be in one piece. Torch the gaps to join it up."
  :unfinished       | :giant(_)        | false => "Torch a big grain's border, or hammer its rivals."
}

fn commission_card(game: App) {
  (some(order), some(verdict)) = (game.commission(), game.verdict()) else {
    ui.label("Master of the guild", style: heading)
    return ui.text(
      "Every commission has been delivered. The city is yours to play with. Press e for its petitions."
    )
  }

  sheet = game.shop.sheet
  ui.label("Commission {game.delivered + 1} of {order_book.size}", style: heading)
  ui.label(order.piece, style: Style { bold: true })
  for wish in order.wishes {
    goal = if wish is :fine_edge(side, _) {
      "Fine {edge_name(side)} edge"
    } else {
      "Largest crystal"
    }

    progress = wish.progress(sheet)
    style = Style { color: if wish.is_granted(sheet) { :green } else { :usual } }
    ui.label("{goal} {progress}%", style: style)
    ui.row(gap: 1, () => {
      ui.progress_bar(min(progress, wish.target()), wish.target(), style: style)
      ui.label("needs {wish.target()}%", style: style)
    })

    if wish is :giant(_) { crystal_holder_line(game.shop) }
  }

  if verdict is :too_hot {
    ui.label("Hottest spot {game.shop.temperatures.hottest()}°C")
  }

  next_wish = order.wishes.first_where(wish => not wish.is_granted(sheet)) else order.wishes[0]
  ui.text(advice(verdict, next_wish, next_wish.is_in_pieces(sheet)), style: Style {
    color: :cyan,
    bold: verdict is :accepted,
  })
}

fn crystal_holder_line(shop: Workshop) {
  id = pieces.holder_of_largest(shop.sheet.cells) else return ui.label("Held by nobody")
  ui.row(gap: 1, () => {
    ui.label("Held by")
    name_tag(shop.town, id)
  })
}

fn citizen_card(shop: Workshop, grain: GrainId?, absent: Str) {
  ui.column(height: :fixed(2), () => {
    id = grain else return ui.label(absent)
    name_tag(shop.town, id)
    ui.label("  {cells(shop.sheet.area(id))}, {town.days(shop.town.age(id))}", style: muted)
  })
}

fn name_tag(city: Town, id: GrainId) {
  swatch = Run { text: "■ ", style: Style { color: picture.grain_color(id) } }
  ui.styled_text([swatch, Run { text: city.name(id) }], wraps: false)
}

table event_style(event: Event) -> Style {
  :born(_, _)                                    => Style { color: :green }
  :delivered(_)                                  => Style { color: :cyan, bold: true }
  :lost(_, _, _)                                 => Style {}
  :founded(_) or :became_oldest(_, _) or :left_alone(_) => Style { color: :yellow }
  :petition_accepted(_) or :petition_ended(_, _) => petition_news
}

fn chronicle_line(city: Town, entry: Entry, wraps: Bool) {
  date = Run { text: "Day {entry.day}  ", style: muted }
  ui.styled_text(
    [date, Run { text: city.tell(entry.event), style: event_style(entry.event) }],
    wraps: wraps,
  )
}

fn cells(count: Int) -> Text { count.with_noun("cell", "cells") }
