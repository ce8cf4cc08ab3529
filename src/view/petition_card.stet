// The sidebar's card for the open petition, and the notice that takes its place.
part of view

table hindrance_text(hindrance: Hindrance) -> Str {
  :furnace_not_hot => "The furnace isn't hot"
  :water_on        => "The water is on"
}

// The line below the card's title, if it has one.
fn petition_warning(shop: Workshop, attempt: Attempt) -> Text? {
  if attempt.is_too_late() { return "Press e, then x, to give up" }
  hindrance_text(try petitions.hindrance(attempt.petition.kind, shop.furnace, shop.jet))
}

fn petition_card(shop: Workshop) -> Card {
  attempt = shop.docket.open else return []
  petition = attempt.petition
  progress = match petition.kind {
    :shelter | :wall if attempt.is_too_late() => "it's too late"
    :shelter | :wall => "{attempt.days_endured()} of {petitions.days_to_endure} days"
    :ambition => "be the largest"
  }

  var card: Card = [:label("{petition.kind.title}: {progress}", heading)]
  if petition_warning(shop, attempt) is some(warning) {
    card.push(:label(warning, Style { color: :cyan, bold: true }))
  }

  for id in petition.citizens { card.push(:name_and_area(id)) }
  if petition.kind is :ambition and petition.largest_rival(shop.sheet) is some(rival) {
    card += [:label("Largest rival", plain), :name_and_area(rival)]
  }

  spare = attempt.spare_impurities(shop.sheet).with_noun("impurity", "impurities")
  card.push(:label("{town.days(attempt.days_left())} left", plain))
  card.push(:label("{spare} to spare", plain))
  card
}

fn notice_card(shop: Workshop) -> Card {
  notice = shop.docket.notice else return []
  title = notice.petition.kind.title
  reason = match notice.outcome {
    :granted => return [:label("{title} was granted", petition_news)]
    :lost(_) => "a citizen was lost"
    :too_many_impurities => "too many impurities"
    :out_of_time => "it ran out of time"
    :given_up => "it was given up"
  }

  [:label("{title} failed:", petition_news), :label(reason, petition_news)]
}
