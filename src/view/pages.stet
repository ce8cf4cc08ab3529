// The pages that are for reading: the chronicle, the census and the help.
part of view

fn chronicle_page(city: Town) {
  ui.panel("The town chronicle", () => {
    ui.scroll_list(
      "chronicle",
      city.chronicle.size,
      follows_end: true,
      at => chronicle_line(city, city.chronicle[at], wraps: true),
    )
  })
}

fn census_page(shop: Workshop) {
  ranking = shop.sheet.ranking()
  oldest = shop.town.oldest()
  ui.panel("The census", () => {
    ui.scroll_list("census", ranking.size, at => {
      id = ranking[at]
      area = shop.sheet.area(id)
      ui.row(gap: 2, () => {
        ui.column(width: :fixed(19), () => name_tag(shop.town, id))
        ui.label(cells(area), align: :right, width: :fixed(11))
        ui.label(town.days(shop.town.age(id)), align: :right, width: :fixed(11))
        ui.label(if oldest == id { "oldest" } else { "" }, style: heading, width: :fixed(6))
        ui.progress_bar(area, shop.sheet.area(ranking[0]), style: Style {
          color: picture.grain_color(id),
        })
      })
    })
  })
}

const key_guide: List<(Text, Text)> = [
  ("arrows", "Move your hand, which is the + in the ring. So do w, a, s and d."),
  ("t", "Light the torch, or put it out. Hotter borders move faster."),
  ("c", "Start or stop the water. Below {growth.waking_point}°C, nothing changes."),
  ("h", "Hammer. Fresh grains are born in hammered metal once it's warm."),
  ("i", "Sprinkle impurities. They pin borders, and only u removes any."),
  (
    "u",
    "Take back the latest pinch of them, once, within {pinch.days_to_take_back} days. A cell goes "
      + "back only if its citizen is still beside it, so waiting can cost cells, most of all when the "
      + "metal is hot.",
  ),
  ("r", "Change your tools' reach: medium, wide or narrow."),
  ("f", "Turn the furnace under the whole sheet: warm, hot or off."),
  ("enter", "Deliver a commission. The whole sheet has to be cold."),
  (
    "e",
    "Read the citizens' petitions. There, 1, 2 or 3 accepts one, and x gives it up. Its citizens bear a * on the sheet.",
  ),
]

// It just fills a screen of 80 by 24, with no room for blank lines.
fn help_page() {
  ui.panel("How to play", padding: (1, 0), () => ui.scroll("help", () => ui.column(() => {
    ui.text(
      "Metal is made of tiny crystals called grains, and each is a citizen. Warm "
        + "borders shift to shorten themselves, so large citizens absorb small ones."
    )
    for (key, meaning) in key_guide {
      ui.row(() => {
        ui.label(key, style: heading, width: :fixed(8))
        ui.text(meaning, width: :fill)
      })
    }

    ui.text(
      "An edge is {commissions.edge_depth} cells deep, and it's fine where its grains have at most "
        + "{commissions.fine_area} cells. Dots mark what's still coarse. Great heat ruins fresh "
        + "grains, so for the finest edge, hammer it cold, warm it briefly and cool it again."
    )
    ui.text(
      "A crystal has to be in one piece: cells of one grain, joined by shared sides. Corners and "
        + "impurities don't join them. The largest piece counts."
    )
  })))
}
