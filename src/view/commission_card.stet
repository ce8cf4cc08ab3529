// The sidebar's card for the commission, with its advice.
part of view

table edge_name(side: Side) -> Str {
  :north => "top"
  :east  => "right"
  :south => "bottom"
  :west  => "left"
}

table advice(verdict: Verdict, wish: Wish, is_in_pieces: Bool) -> Str {
  :accepted         | _                | _     => "Ready! Press Enter to deliver it."
  :too_hot          | _                | _     => "Now make it all cold. Turn off the torch and furnace, and cool the hot spots."
  :spoiled          | _                | _     => "Too many impurities to finish this. Press n for a new sheet."
  :blocked_by_pinch | _                | _     => "This can't be finished unless the latest pinch is taken back."
  :blocked_for_now  | _                | _     => "This can't be finished yet. Too little of the pinch can go back for now."
  :unfinished       | :fine_edge(_, _) | _     => "Hammer along the edge, and keep it gently warm."
  :unfinished       | :giant(_)        | true  => "The crystal has to be in one piece. Torch the gaps to join it up."
  :unfinished       | :giant(_)        | false => "Torch a big grain's border, or hammer its rivals."
}

fn commission_card(game: App) {
  (some(order), some(verdict)) = (game.commission(), game.verdict()) else {
    ui.label("Master of the guild", style: heading)
    return ui.text(
      "Every commission has been delivered. The city is yours to play with. Press e for its petitions."
    )
  }

  sheet = game.shop.sheet
  ui.label("Commission {game.delivered + 1} of {order_book.size}", style: heading)
  ui.label(order.piece, style: Style { bold: true })
  for wish in order.wishes {
    goal = if wish is :fine_edge(side, _) {
      "Fine {edge_name(side)} edge"
    } else {
      "Largest crystal"
    }

    progress = wish.progress(sheet)
    style = Style { color: if wish.is_granted(sheet) { :green } else { :usual } }
    ui.label("{goal} {progress}%", style: style)
    ui.row(gap: 1, () => {
      ui.progress_bar(min(progress, wish.target()), wish.target(), style: style)
      ui.label("needs {wish.target()}%", style: style)
    })

    if wish is :giant(_) { crystal_holder_line(game.shop) }
  }

  if verdict is :too_hot {
    ui.label("Hottest spot {game.shop.temperatures.hottest()}°C")
  }

  next_wish = order.wishes.first_where(wish => not wish.is_granted(sheet)) else order.wishes[0]
  ui.text(advice(verdict, next_wish, next_wish.is_in_pieces(sheet)), style: Style {
    color: :cyan,
    bold: verdict is :accepted,
  })
}

fn crystal_holder_line(shop: Workshop) {
  id = pieces.holder_of_largest(shop.sheet.cells) else return ui.label("Held by nobody")
  ui.row(gap: 1, () => {
    ui.label("Held by")
    name_tag(shop.town, id)
  })
}
