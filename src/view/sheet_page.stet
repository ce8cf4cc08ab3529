// The main page: the picture of the sheet, the sidebar beside it and the news below.
part of view

const news_rows = 3

// The rows that a commission, a petition's card or notice, and what's under the hand need together,
// unless the first two are both at their longest.
const rows_with_card = 20
const rows_with_notice = 15
const oldest_survivor_rows = 3

// The sheet, with a sidebar beside it and the latest news below. On a short screen, the oldest
// survivor and then the older news give way to a petition's card or notice. The picture keeps its
// size.
fn sheet_page(game: App, has_color: Bool) {
  ui.with_size((columns, rows) => {
    (width, height) =
      picture.size_within(max(columns - sidebar_width - 1, 0), max(rows - news_rows, 0))
    has_card = game.shop.docket.open is not none
    has_petition = has_card or game.shop.docket.notice is not none
    extra_rows = Int(has_longest_cards(game))
    spare_rows = rows - extra_rows - if has_card { rows_with_card } else { rows_with_notice }
    shows_oldest = not has_petition or spare_rows >= news_rows + oldest_survivor_rows
    news_shown = if has_petition { spare_rows.clamp(1 - extra_rows, news_rows) } else { news_rows }

    // The offer is just below the picture. If there's no free row, it takes the oldest news's.
    offer = take_back_offer(game.shop)
    has_free_row = news_shown < news_rows or height + news_shown < rows

    ui.row(height: :fill, gap: 1, () => {
      ui.column(width: :fixed(width), () => {
        ui.canvas(
          height: :fixed(height),
          (edit frame) => picture.draw(edit frame, game.shop, game.edges_wanted(), has_color),
        )
        if has_free_row and offer is some(action) { key_hint("u", action) }
      })

      ui.column(width: :fill, () => Sidebar.new(game).draw(game.shop, shows_oldest))
    })

    ui.column(height: :fixed(news_shown), () => {
      var entries = news_shown
      if not has_free_row and offer is some(action) {
        key_hint("u", action)
        entries -= 1
      }

      for entry in game.shop.town.chronicle.last_items(entries) {
        chronicle_line(game.shop.town, entry, wraps: false)
      }
    })
  })
}

// Shelter's card has a warning, or a notice has a reason, and the commission's card has an edge, a
// crystal and the hottest spot.
fn has_longest_cards(game: App) -> Bool {
  shop = game.shop
  has_extra_line = if shop.docket.open is some(attempt) {
    attempt.petition.kind is :shelter and petition_warning(shop, attempt) is not none
  } else {
    shop.docket.notice is some(notice) and notice.outcome is not :granted
  }

  has_extra_line
    and game.commission() is some(order)
    and order.wishes is [:fine_edge(_, _), :giant(_)]
    and game.verdict() == :too_hot
}

fn take_back_offer(shop: Workshop) -> Text? {
  latest = try shop.pinch
  count = shop.cells_to_take_back()
  if count == 0 { return none }
  if count == latest.owners.size { return "take back the pinch" }
  "take back {count} of the pinch's {latest.owners.size} impurities"
}
