// What the screen shows, and what each key does. This file puts the screen together, and has what
// its parts share.
part view/sheet_page, view/layout, view/sidebar, view/commission_card, view/petition_card
part view/pages, view/petitions_page, view/keys, view/questions

import extra/term_ui as ui
import extra/tui { Key, Run, Style }
import ./app { App, Status }
import ./commissions { Percent, Wish, order_book }
import ./grid { Side }
import ./growth
import ./petitions { Attempt, Hindrance, Kind, Petition }
import ./picture
import ./pieces
import ./pinch
import ./sheet { GrainId, Sheet }
import ./town { Entry, Event, Town }
import ./workshop { Workshop }

const plain = Style {}
const heading = Style { color: :yellow, bold: true }
const muted = Style { dim: true }
const petition_news = Style { color: :magenta, bold: true }

// This runs again after every key or timer, so the state may change only inside a handler.
pub fn show(edit game: App, has_color: Bool) {
  // No key starts a whole game afresh, which would lose the city without the question.
  claim never uses App.new

  // **No key but Ctrl-C loses the city until the player has answered y.**
  claim before ui.quit { ui.is_pressed(:char('y')) returned true }
  claim before App.melt_down { ui.is_pressed(:char('y')) returned true }

  title_bar(game.shop)
  match game.page {
    :sheet => sheet_page(game, has_color)
    :chronicle => chronicle_page(game.shop.town)
    :census => census_page(game.shop)
    :help => help_page()
    :petitions => petitions_page(game.shop)
  }

  if game.page is :sheet {
    sheet_key_bar(game)
    handle_sheet_keys(edit game)
  } else {
    reading_key_bar(game)
  }

  if game.page is :petitions { handle_petition_keys(edit game) }
  if ui.is_pressed(:tab) { game.page = game.page.next }
  if ui.is_pressed(:escape) { game.page = :sheet }
  if ui.is_pressed(:char('?')) { game.toggle_page(:help) }
  if ui.is_pressed(:char('e')) { game.toggle_page(:petitions) }

  if ui.is_pressed(:char('q')) { game.question = :quit }
  match game.question {
    some(:melt) => melt_dialog(edit game)
    some(:quit) => quit_dialog(edit game)
    none => {}
  }

  if game.is_running() and ui.every("tick", app.tick) { game.advance() }
}

fn title_bar(shop: Workshop) {
  citizens = shop.sheet.areas.size.with_noun("citizen", "citizens")
  impurities = shop.sheet.impurities.with_noun("impurity", "impurities")
  ui.row(gap: 2, () => {
    ui.label("The City of Crystals", style: heading)
    ui.label("Day {shop.town.today}")
    ui.label("{citizens} on {cells(shop.sheet.areas.values().sum())}, {impurities}", style: muted)
  })
}

fn name_tag(city: Town, id: GrainId) {
  swatch = Run { text: "■ ", style: Style { color: picture.grain_color(id) } }
  ui.styled_text([swatch, Run { text: city.name(id) }], wraps: false)
}

table event_style(event: Event) -> Style {
  :born(_, _)                                    => Style { color: :green }
  :delivered(_)                                  => Style { color: :cyan, bold: true }
  :lost(_, _, _)                                 => Style {}
  :founded(_) or :became_oldest(_, _) or :left_alone(_) => Style { color: :yellow }
  :petition_accepted(_) or :petition_ended(_, _) => petition_news
}

fn chronicle_line(city: Town, entry: Entry, wraps: Bool) {
  date = Run { text: "Day {entry.day}  ", style: muted }
  ui.styled_text(
    [date, Run { text: city.tell(entry.event), style: event_style(entry.event) }],
    wraps: wraps,
  )
}

fn cells(count: Int) -> Text { count.with_noun("cell", "cells") }
