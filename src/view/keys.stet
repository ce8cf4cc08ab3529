// The keys that work on the sheet, and the bar that lists each page's keys.
part of view

// The cells that the hand moves for one key.
const stride = 2

table movement_keys(side: Side) -> (Key, Key) {
  :north => (:up, :char('w'))
  :east  => (:right, :char('d'))
  :south => (:down, :char('s'))
  :west  => (:left, :char('a'))
}

fn handle_sheet_keys(edit game: App) {
  handle_tool_keys(edit game.shop)
  if ui.is_pressed(:enter) { game.deliver() }
  if ui.is_pressed(:char('p')) { game.is_paused = not game.is_paused }
  if ui.is_pressed(:char('n')) { game.question = :melt }
}

fn handle_tool_keys(edit shop: Workshop) {
  for side in Side.all {
    (arrow, letter) = movement_keys(side)
    if ui.is_pressed(arrow) or ui.is_pressed(letter) { shop.move_hand(side, stride) }
  }

  if ui.is_pressed(:char('t')) { shop.toggle_jet(:torch) }
  if ui.is_pressed(:char('c')) { shop.toggle_jet(:water) }
  if ui.is_pressed(:char('h')) { shop.hammer() }
  if ui.is_pressed(:char('i')) { shop.sprinkle() }
  if ui.is_pressed(:char('u')) { shop.take_back_pinch() }
  if ui.is_pressed(:char('f')) { shop.turn_furnace() }
  if ui.is_pressed(:char('r')) { shop.change_reach() }
}

fn sheet_key_bar(game: App) {
  shop = game.shop
  ui.row(gap: 2, () => {
    key_hint("arrows", "move")
    key_hint("t", "torch", is_on: shop.jet is :torch)
    key_hint("c", "cool", is_on: shop.jet is :water)
    key_hint("h", "hammer")
    key_hint("i", "impurities")
    key_hint("r", "reach")
    key_hint("f", "furnace: {shop.furnace.name}")
  })

  ui.row(gap: 2, () => {
    key_hint("enter", "deliver")
    key_hint("p", "pause", is_on: game.is_paused)
    key_hint("tab", game.page.next.name)
    key_hint("e", "petitions")
    key_hint("n", "new sheet")
    key_hint("?", "help")
    key_hint("q", "quit")
  })
}

fn reading_key_bar(game: App) {
  ui.row(gap: 2, () => {
    if game.page is :petitions { petition_key_hint(game.shop) }
    key_hint("arrows", "scroll")
    key_hint("tab", game.page.next.name)
    key_hint("e", if game.page is :petitions { "close" } else { "petitions" })
    key_hint("esc", "back")
    key_hint("q", "quit")
  })
}

fn key_hint(key: Str, action: Str, is_on: Bool = false) {
  ui.styled_text(
    [Run { text: "{key} ", style: heading }, Run { text: action, style: Style { reverse: is_on } }],
    wraps: false,
  )
}
