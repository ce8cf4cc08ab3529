// The two questions that are asked before the city is lost.
part of view

fn melt_dialog(edit game: App) {
  ui.dialog("melt", "Melt the city down?", gap: 1, () => {
    ui.text(
      "Its citizens and its chronicle will be lost. Your commissions carry on with a fresh sheet."
    )
    if game.shop.docket.open is not none { ui.text("The open petition will fail.", style: heading) }
    ui.row(gap: 2, () => {
      key_hint("y", "melt it")
      key_hint("n", "keep it")
    })

    if ui.is_pressed(:char('y')) { game.melt_down() }
    if ui.is_pressed(:char('n')) or ui.is_pressed(:escape) { game.question = none }
    if ui.is_pressed(:char('q')) { game.question = :quit }
  })
}

fn quit_dialog(edit game: App) {
  // A dialog would still leave term_ui its own keys, such as Page Down and Ctrl-Z.
  ui.intercept_keys(event => {
    not (event is :key(:char('y' | 'n') | :escape, :plain) | :key(:char('c'), :ctrl))
  })

  ui.dialog("quit", "Quit the game?", gap: 1, () => {
    ui.text("The city and your commissions will be lost.")
    ui.row(gap: 2, () => {
      key_hint("y", "quit")
      key_hint("n", "keep playing")
    })

    if ui.is_pressed(:char('y')) { ui.quit() }
    if ui.is_pressed(:char('n')) or ui.is_pressed(:escape) { game.question = none }
  })
}
