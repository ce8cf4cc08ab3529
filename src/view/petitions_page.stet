// The page of petitions, and its keys.
part of view

table petition_key(kind: Kind) -> Char {
  :shelter  => '1'
  :wall     => '2'
  :ambition => '3'
}

fn petition_wish(kind: Kind) -> Text {
  endure = "to live through {petitions.days_to_endure} days on end with the furnace hot"
  match kind {
    :shelter => "want {endure}."
    :wall => "wants {endure} and the water off."
    :ambition => "wants a larger whole area than every other citizen. A tie won't do."
  }
}

table petition_hint(kind: Kind) -> Str {
  :shelter  => "Carry wide water from one of them to the next, every two days."
  :wall     => "Pin its border, with six medium pinches of impurities on it. Beware: impurities count against the commissions."
  :ambition => "Keep the furnace hot, and hammer just outside its border each day."
}

fn petitions_page(shop: Workshop) {
  tally = shop.docket.tally
  title = "The petitions: {tally.granted} granted, {tally.failed} failed"
  ui.panel(title, padding: (1, 0), () => ui.scroll("petitions", () => ui.column(gap: 1, () => {
    offers = shop.docket.on_offer(shop.sheet)
    if shop.docket.open is some(attempt) {
      describe_petition(shop, attempt.petition, "{attempt.petition.kind.title} is open")
    } else if offers.is_empty() {
      return why_nobody_asks(shop)
    }

    for offer in offers {
      describe_petition(shop, offer, "{petition_key(offer.kind)} {offer.kind.title}")
    }

    ui.text(
      "A petition fails as soon as one of its citizens is lost, the sheet gains more than "
        + "{petitions.impurities_allowed} impurities, or {petitions.days_allowed} days have run. "
        + "Only one can be open."
    )
  })))
}

fn describe_petition(shop: Workshop, petition: Petition, title: Str) {
  citizens = petition.citizens.map(id => "{shop.town.name(id)} ({cells(shop.sheet.area(id))})")
  ui.column(() => {
    ui.label(title, style: heading)
    ui.text("{town.listed(citizens)} {petition_wish(petition.kind)}")
    ui.text("Hint: {petition_hint(petition.kind)}", style: Style { color: :cyan })
  })
}

fn why_nobody_asks(shop: Workshop) {
  askers = petitions.who_can_ask(shop.sheet, shop.docket.named)
  ui.text(
    "Nobody is asking. It takes {petitions.quorum} citizens with more than "
      + "{petitions.too_small_to_ask} cells who have never been named in an accepted petition, and "
      + "the city has {askers.size}."
  )
}

fn petition_key_hint(shop: Workshop) {
  if shop.docket.open is not none { key_hint("x", "give up") }
  if not shop.docket.on_offer(shop.sheet).is_empty() { key_hint("1 2 3", "accept") }
}

fn handle_petition_keys(edit game: App) {
  for offer in game.shop.docket.on_offer(game.shop.sheet) {
    if ui.is_pressed(:char(petition_key(offer.kind))) {
      game.shop.accept_petition(offer.kind)
      game.page = :sheet
    }
  }

  if ui.is_pressed(:char('x')) { game.shop.give_up_petition() }
}
