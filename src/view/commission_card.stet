// The sidebar's card for the commission, with its advice.
part of view

table edge_name(side: Side) -> Str {
  :north => "top"
  :east  => "right"
  :south => "bottom"
  :west  => "left"
}

table advice(status: Status, wish: Wish, is_in_pieces: Bool) -> Str {
  :ready                          | _                | _     => "Ready! Press Enter to deliver it."
  :too_hot                        | _                | _     => "Now make it all cold. Turn off the torch and furnace, and cool the hot spots."
  :no_room(:spoiled)              | _                | _     => "Too many impurities to finish this. Press n for a new sheet."
  :no_room(:taking_back_saves_it) | _                | _     => "This can't be finished unless the latest pinch is taken back."
  :no_room(:too_little_goes_back) | _                | _     => "This can't be finished yet. Too little of the pinch can go back for now."
  :unfinished                     | :fine_edge(_, _) | _     => "Hammer along the edge, and keep it gently warm."
  :unfinished                     | :giant(_)        | true  => "The crystal has to be in one piece. Torch the gaps to join it up."
  :unfinished                     | :giant(_)        | false => "Torch a big grain's border, or hammer its rivals."
}

fn commission_card(game: App) -> Card {
  (some(order), some(status)) = (game.commission(), game.status()) else return master_card()

  shop = game.shop
  var card: Card = [
    :label("Commission {game.delivered + 1} of {order_book.size}", heading),
    :label(order.piece, Style { bold: true }),
  ]

  unmet = order.wishes.filter(wish => not wish.is_reached(shop.sheet))
  for wish in order.wishes {
    card += wish_lines(shop.sheet, wish, is_met: not unmet.has(wish))
  }

  if status is :too_hot {
    card.push(:label("Hottest spot {shop.temperatures.hottest()}°C", plain))
  }

  next_wish = unmet.first() else order.wishes[0]
  words = advice(status, next_wish, next_wish.is_in_pieces(shop.sheet))
  card.push(:paragraph(words, Style { color: :cyan, bold: status is :ready }))
  card
}

fn wish_lines(sheet: Sheet, wish: Wish, is_met: Bool) -> List<Line> {
  progress = wish.progress(sheet)
  style = Style { color: if is_met { :green } else { :usual } }
  bar = Line.bar(progress, wish.target(), style)
  match wish {
    :fine_edge(side, _) => [:label("Fine {edge_name(side)} edge {progress}%", style), bar]
    :giant(_) => [:label("Largest crystal {progress}%", style), bar, holder_line(sheet)]
  }
}

fn holder_line(sheet: Sheet) -> Line {
  id = pieces.holder_of_largest(sheet.cells) else return :label("Held by nobody", plain)
  :held_by(id)
}

fn master_card() -> Card {
  words = "Every commission has been delivered. The city is yours to play with. Press e for its petitions."
  [:label("Master of the guild", heading), :paragraph(words, plain)]
}
