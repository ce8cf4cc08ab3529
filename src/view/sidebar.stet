// The cards beside the picture. Each is a list of lines, so that it can be measured before it's
// drawn.
part of view

const sidebar_width = 27

// A name, and below it an area and an age.
const citizen_rows = 2

type Line =
  | label(Text, Style)
  | paragraph(Text, Style)
  | bar(progress: Int, target: Percent, Style)
  | held_by(GrainId)
  | name_and_area(GrainId)
  | citizen(GrainId?, absent: Text)

type Card = List<Line>

// This goes by `sidebar_width` even if the sidebar is given more, so that what gives way to a card
// doesn't depend on the terminal's width.
fn rows_of(card: Card) -> Int {
  card.sum(line => match line {
    :label(_, _) | :bar(_, _, _) | :held_by(_) | :name_and_area(_) => 1
    :paragraph(text, _) => tui.wrap([Run { text }], sidebar_width).size
    :citizen(_, _) => citizen_rows
  })
}

// From top to bottom. A card is empty if there's nothing for it to show.
data Sidebar { commission: Card, petition: Card, notice: Card, under_hand: Card, oldest: Card }

fn Sidebar.new(game: App) -> Sidebar {
  shop = game.shop
  Sidebar {
    commission: commission_card(game),
    petition: petition_card(shop),
    notice: notice_card(shop),
    under_hand: under_hand_card(shop),
    oldest: [:label("Oldest survivor", heading), :citizen(shop.town.oldest(), "Nobody")],
  }
}

fn under_hand_card(shop: Workshop) -> Card {
  degrees = shop.temperatures.at(shop.hand)
  [
    :label("Here: {degrees}°C{if growth.is_cold(degrees) { ", cold" } else { "" }}", heading),
    :citizen(shop.sheet.grain_at(shop.hand), "An impurity"),
  ]
}

fn Sidebar.draw(self, shop: Workshop, shows_oldest: Bool) {
  draw_card(shop, @commission)
  ui.spacer()
  draw_card(shop, @petition)
  draw_card(shop, @notice)
  draw_card(shop, @under_hand)
  if shows_oldest { draw_card(shop, @oldest) }
}

fn draw_card(shop: Workshop, card: Card) {
  for line in card {
    match line {
      :label(text, style) => ui.label(text, style: style)
      :paragraph(text, style) => ui.text(text, style: style)
      :bar(progress, target, style) => ui.row(gap: 1, () => {
        ui.progress_bar(min(progress, target), target, style: style)
        ui.label("needs {target}%", style: style)
      })
      :held_by(id) => ui.row(gap: 1, () => {
        ui.label("Held by")
        name_tag(shop.town, id)
      })
      :name_and_area(id) => draw_name_and_area(shop, id)
      :citizen(grain, absent) => draw_citizen(shop, grain, absent)
    }
  }
}

fn draw_name_and_area(shop: Workshop, id: GrainId) {
  // The longest names leave room for a large area, but not for its unit.
  area = shop.sheet.area(id)
  has_room = "■ {shop.town.name(id)} {cells(area)}".char_count() <= sidebar_width
  ui.row(gap: 1, () => {
    name_tag(shop.town, id)
    ui.label(if has_room { cells(area) } else { area.with_commas() }, style: muted)
  })
}

fn draw_citizen(shop: Workshop, grain: GrainId?, absent: Str) {
  ui.column(height: :fixed(citizen_rows), () => {
    id = grain else return ui.label(absent)
    name_tag(shop.town, id)
    ui.label("  {cells(shop.sheet.area(id))}, {town.days(shop.town.age(id))}", style: muted)
  })
}
