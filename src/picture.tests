fn drawn(shop: Workshop, size: (Int, Int), has_color: Bool, edges: [Side] = []) -> Text {
  var frame = Frame.new(size)
  draw(edit frame, shop, edges, has_color)
  frame.text()
}

test "the picture fits its room" (columns: u8, rows: u8) {
  (width, height) = size_within(columns, rows)
  expect width <= columns and height <= rows
}

expect size_within(52, 18) == (52, 18) and size_within(200, 36) == (104, 36)

test "the hand is drawn in every corner, at any size" {
  var shop = Workshop.new(1)
  shop.move_hand(each(:north, :south), 99)
  shop.move_hand(each(:east, :west), 99)
  expect drawn(shop, each((3, 1), (52, 18), (77, 31)), each(true, false)).count("+") == 1
}

test "nothing is drawn where there's no room" {
  expect drawn(Workshop.new(1), each((0, 0), (1, 1), (9, 0)), true).is_blank()
}

test "impurities and hammer marks show without color" {
  var shop = Workshop.new(1)
  shop.hammer()
  shop.sprinkle()
  picture = drawn(shop, (52, 18), false)
  expect picture.contains("●") and picture.contains("xx")
}

test "the torch makes metal brighter, and water makes it bluer" {
  tint = grain_tint(each(0..8))
  expect tint.at_temperature(1200).lightness > tint.at_temperature(400).lightness
  expect tint.at_temperature(20).b < tint.at_temperature(400).b
}

test "every large grain wears its name" {
  shop = Workshop.new(1)
  picture = drawn(shop, (104, 36), each(true, false))
  for id, area in shop.sheet.areas {
    if area >= 30 { expect picture.contains(shop.town.given_name(id)) }
  }
}

test "only the edge that's wanted is dotted" {
  rows = drawn(Workshop.new(1), (52, 18), true, [:south]).lines()
  for at, row in rows { expect row.contains("·") == (at >= 16) }
}

// Otherwise a dot for a coarse cell, or the hand, could land on the metal next to it.
test "what's written on a cell lands on a character that shows that cell" {
  scale = Scale.fitting(each(52..=160), 99)
  for spot in 0..grid.cell_count {
    (column, row) = scale.place_of(spot)
    (upper, lower) = scale.spots_behind(column, row)
    expect upper == spot or lower == spot
  }
}

test "the ring is the rim of what the hammer marks" {
  var shop = Workshop.new(1)
  for _ in 0..each(0..3) { shop.change_reach() }
  shop.hammer()
  marks = shop.sheet.hammered
  rows = drawn(shop, (52, 18), false).lines()
  for spot in 0..grid.cell_count {
    is_outermost =
      Side.all.any(side => grid.neighbor(spot, side) is some(other) and not marks[other])
    if marks[spot] and is_outermost { expect is_rim_of_reach(shop, spot) }
    if not marks[spot] or spot == shop.hand { expect not is_rim_of_reach(shop, spot) }
  }

  expect rows.any(row => row.contains("oo"))
}
