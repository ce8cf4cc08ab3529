test "as a card gains lines, the oldest survivor gives way, and then the news, a row at a time" {
  (commission_rows, shows_oldest, news_rows) = each(
    (1, true, 3),
    (10, true, 3),
    (11, false, 3),
    (13, false, 3),
    (14, false, 2),
    (15, false, 1),
    (16, false, 0),
    (30, false, 0),
  )

  // Shelter's card has 7 of the page's 26 rows, and what's under the hand has 3.
  var game = Player {}.game
  game.shop.accept_petition(:shelter)
  commission = List.filled(commission_rows, Line.label("A line", plain))
  layout = Layout.new(80, 26, Sidebar { ..Sidebar.new(game), commission })
  expect (layout.shows_oldest, layout.news_rows) == (shows_oldest, news_rows)
}
