// The sidebar's card for the open petition, and the notice that takes its place.
part of view

table hindrance_text(hindrance: Hindrance) -> Str {
  :furnace_not_hot => "The furnace isn't hot"
  :water_on        => "The water is on"
}

// The line below the card's title, if it has one.
fn petition_warning(shop: Workshop, attempt: Attempt) -> Text? {
  if attempt.is_too_late() { return "Press e, then x, to give up" }
  hindrance_text(try petitions.hindrance(attempt.petition.kind, shop.furnace, shop.jet))
}

fn petition_card(shop: Workshop, attempt: Attempt) {
  petition = attempt.petition
  progress = match petition.kind {
    :shelter | :wall if attempt.is_too_late() => "it's too late"
    :shelter | :wall => "{attempt.days_endured()} of {petitions.days_to_endure} days"
    :ambition => "be the largest"
  }

  ui.label("{petition.kind.title}: {progress}", style: heading)
  if petition_warning(shop, attempt) is some(warning) {
    ui.label(warning, style: Style { color: :cyan, bold: true })
  }

  for id in petition.citizens { area_line(shop, id) }
  if petition.kind is :ambition and petition.largest_rival(shop.sheet) is some(rival) {
    ui.label("Largest rival")
    area_line(shop, rival)
  }

  ui.label("{town.days(attempt.days_left())} left")
  ui.label("{attempt.spare_impurities(shop.sheet).with_noun("impurity", "impurities")} to spare")
}

fn petition_notice(notice: Notice) {
  title = notice.petition.kind.title
  reason = match notice.outcome {
    :granted => return ui.label("{title} was granted", style: petition_news)
    :lost(_) => "a citizen was lost"
    :too_many_impurities => "too many impurities"
    :out_of_time => "it ran out of time"
    :given_up => "it was given up"
  }

  ui.label("{title} failed:", style: petition_news)
  ui.label(reason, style: petition_news)
}

fn area_line(shop: Workshop, id: GrainId) {
  // The longest names leave room for a large area, but not for its unit.
  area = shop.sheet.area(id)
  has_room = "■ {shop.town.name(id)} {cells(area)}".char_count() <= sidebar_width
  ui.row(gap: 1, () => {
    name_tag(shop.town, id)
    ui.label(if has_room { cells(area) } else { area.with_commas() }, style: muted)
  })
}
