// The main page: the picture of the sheet, the sidebar beside it and the news below.
part of view

fn sheet_page(game: App, has_color: Bool) {
  ui.with_size((columns, rows) => {
    shop = game.shop
    sidebar = Sidebar.new(game)
    offer = take_back_offer(shop)
    layout = Layout.new(columns, rows, sidebar)

    ui.row(height: :fill, gap: 1, () => {
      ui.column(width: :fixed(layout.picture_columns), () => {
        ui.canvas(
          height: :fixed(layout.picture_rows),
          (edit frame) => picture.draw(edit frame, shop, game.edges_wanted(), has_color),
        )
        if not layout.is_offer_in_news and offer is some(action) { key_hint("u", action) }
      })

      ui.column(width: :fill, () => sidebar.draw(shop, layout.shows_oldest))
    })

    news(shop.town, layout.news_rows, if layout.is_offer_in_news { offer } else { none })
  })
}

// The chronicle's latest entries. An offer takes the row of the oldest of them.
fn news(city: Town, rows: Size, offer: Text?) {
  ui.column(height: :fixed(rows), () => {
    if offer is some(action) { key_hint("u", action) }
    for entry in city.chronicle.last_items(rows - Int(offer is not none)) {
      chronicle_line(city, entry, wraps: false)
    }
  })
}

fn take_back_offer(shop: Workshop) -> Text? {
  latest = try shop.pinch
  count = shop.cells_to_take_back()
  if count == 0 { return none }
  if count == latest.owners.size { return "take back the pinch" }
  "take back {count} of the pinch's {latest.owners.size} impurities"
}
