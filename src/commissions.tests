import random
import ./app { App }
import ./helpers {
  Stroke, add_impurities, finished_chisel, in_columns, painted, plant_grain, spots_from,
  spots_where, with_grain, with_impurities,
}
import ./screens

// Plants grains of 4 rows by `columns` along the bottom, from the left.
fn with_bottom_grains(count: Size, columns: Size) -> Sheet {
  var sheet = Sheet.single_crystal()
  for grain in 0..count {
    plant_grain(
      edit sheet,
      spots_where(spot => grid.row(spot) >= 32 and grid.column(spot) / columns == grain),
    )
  }

  sheet
}

test "a grain of 20 cells is fine, and one of 21 isn't" {
  var sheet = with_bottom_grains(1, 5)
  expect Wish.fine_edge(:south, 1).progress(sheet) == 9
  sheet.join(31 * grid.width, :south)
  expect Wish.fine_edge(:south, 1).progress(sheet) == 0
}

test "each edge is judged by its own cells" {
  sheet = with_bottom_grains(13, 2)
  expect Side.all.map(side => Wish.fine_edge(side, 1).progress(sheet)) == [0, 0, 50, 11]
  expect Side.all.map(side => spots_where(spot => is_on_edge(spot, side)).size)
    == [208, 144, 208, 144]
}

test "an edge that's one cell short is refused, and an impurity doesn't count" {
  var sheet = with_bottom_grains(13, 2)
  expect Wish.fine_edge(:south, 50).is_reached(sheet)
  sheet.add_impurity(35 * grid.width)
  expect not Wish.fine_edge(:south, 50).is_reached(sheet)
}

test "work has to be finished and cold" {
  knife = order_book[0]
  expect knife.judge(with_bottom_grains(13, 4), Heat.new(299)) is :accepted
  expect knife.judge(with_bottom_grains(13, 4), Heat.new(300)) is :too_hot
  expect knife.judge(with_bottom_grains(13, 2), Heat.new(299)) is :unfinished
}

test "nobody accepts a sheet that's unworked, or all impurities" {
  var rng = random.new(each(0..20))
  var sheet = Sheet.cast(48, edit rng)
  expect order_book.all(order => order.judge(sheet, Heat.new(20)) is :unfinished)
  add_impurities(edit sheet, grid.spots())
  expect order_book.all(order => order.judge(sheet, Heat.new(20)) is :no_room)
}

// Grain 0 has the last `area` cells, and impurities have the rest.
fn with_giant(area: Size) -> Sheet { with_impurities(top(cell_count - area)) }

// Makes a grain of each of these cells.
fn shattered(take sheet: Sheet, spots: [Spot]) -> Sheet {
  for spot in spots { plant_grain(edit sheet, [spot]) }
  sheet
}

fn top(count: Size) -> List<Spot> { spots_where(spot => spot < count) }
fn bottom(count: Size) -> List<Spot> { spots_where(spot => spot >= cell_count - count) }
fn right(count: Size) -> List<Spot> { spots_where(spot => spot % 52 >= 48).last_items(count) }

fn place_in_book(piece: Str) -> Size {
  order_book.find_where(order => order.piece.contains(piece)) else panic("it's in the book")
}

fn verdict_on(piece: Str, sheet: Sheet) -> Verdict {
  order_book[place_in_book(piece)].judge(sheet, Heat.new(20))
}

fn card_for(piece: Str, sheet: Sheet) -> Text {
  screens.commission_text(app.with_cold_sheet(sheet, place_in_book(piece)))
}

fn accepts(piece: Str, sheet: Sheet) -> Bool { verdict_on(piece, sheet) is :accepted }

expect order_book.filter_map(order => order.piece.words().get(1))
  == ["knife", "gem", "sword", "turbine", "chisel", "mirror"]

// Each of these takes the least work that README.md asks for, and refuses one cell less.
test "the gem, the turbine and the mirror need 40%, 75% and 97% of the sheet" {
  (piece, least) = each(("gem", 749), ("turbine", 1404), ("mirror", 1816))
  expect accepts(piece, with_giant(least))
  expect not accepts(piece, with_giant(least - 1))
}

test "the knife needs 60% of the bottom edge" {
  expect accepts("knife", shattered(Sheet.single_crystal(), bottom(125)))
  expect not accepts("knife", shattered(Sheet.single_crystal(), bottom(124)))
}

test "the sword needs 70% of both the top and the bottom edge" {
  expect accepts("sword", shattered(Sheet.single_crystal(), top(146) + bottom(146)))
  expect not accepts("sword", shattered(Sheet.single_crystal(), top(145) + bottom(208)))
  expect not accepts("sword", shattered(Sheet.single_crystal(), top(208) + bottom(145)))
}

test "the chisel needs 75% of the right edge, and 70% of the sheet" {
  expect not accepts("chisel", shattered(Sheet.single_crystal(), right(107)))
  expect accepts("chisel", shattered(with_giant(1311 + 108), right(108)))
  expect not accepts("chisel", shattered(with_giant(1310 + 108), right(108)))
}

test "an order is spoiled by the first impurity that it can't spare" {
  (piece, buried) = each(
    ("knife", bottom(208 - 124)),
    ("sword", top(208 - 145)),
    ("sword", bottom(208 - 145)),
    ("chisel", right(144 - 107)),
    ("chisel", spots_where(spot => spot % 52 < 48).first_items(1872 - 1310 - 108)),
    ("mirror", top(1872 - 1815).reversed()),
  )

  var sheet = founders_with_impurities(buried[1..])
  expect verdict_on(piece, sheet) is :unfinished
  sheet.add_impurity(buried[0])
  expect verdict_on(piece, sheet) is :no_room
}

// A band from top to bottom, whose halves meet only at a corner. So do the two sides of it.
fn stepped_band() -> List<Spot> {
  spots_where(spot => spot % 52 == if spot / 52 <= 17 { 26 } else { 27 })
}

fn crystal_percent(sheet: Sheet) -> Int { Wish.giant(1).progress(sheet) }

test "a crystal that's cut in two counts as its larger piece, until one cell joins them" {
  var sheet = with_grain(in_columns(26, 26))
  expect sheet.area(0) == 1836 and crystal_percent(sheet) == 50
  expect accepts("gem", sheet) and verdict_on("turbine", sheet) is :unfinished

  sheet.join(52 * each(0..36) + 26, :west)
  expect crystal_percent(sheet) == 98 and accepts("mirror", sheet)
}

test "the card asks for one piece, though a cut grain is still one citizen" {
  sheet = with_grain(in_columns(26, 26))
  expect card_for("gem", sheet).contains(each("crystal 50%", "needs 40%", "Ready!"))
  expect card_for("turbine", sheet).contains(each("crystal 50%", "needs 75%"))
  expect card_for("turbine", sheet).contains("has to be in one piece")
  screens.check_town(app.with_cold_sheet(sheet, delivered: 0))
}

test "it asks for one piece only once a citizen has enough cells in all" {
  expect card_for("turbine", with_grain(in_columns(20, 32))).contains("one piece")  // 1,404 cells
  expect card_for("turbine", with_grain(in_columns(20, 32) + top(1))).contains("Torch a big grain")
}

test "a shared corner doesn't join two pieces" {
  sheet = with_grain(stepped_band())
  expect crystal_percent(sheet) == 50 and verdict_on("turbine", sheet) is :unfinished
}

test "the largest piece counts, even if another citizen is larger" {
  var sheet = with_grain(in_columns(15, 35))
  add_impurities(edit sheet, spots_from(15, 7))
  expect crystal_percent(sheet) == 40 and accepts("gem", sheet)
  sheet.add_impurity(22)
  expect crystal_percent(sheet) == 39 and verdict_on("gem", sheet) is :unfinished
}

test "the card says whose the largest piece is, even if another citizen is larger" {
  expect card_for("gem", with_grain(in_columns(15, 35))).contains("Held by ■ Bram Anvil")
}

test "of two equal pieces, the elder's is the largest, wherever it lies" {
  sheet = with_grain(each(in_columns(0, 25), in_columns(26, 51)))
  expect card_for("gem", sheet).contains("Held by ■ Ada Ferrite")
}

test "the chisel is refused if its edge is fine but its crystal is cut" {
  sheet = shattered(with_grain(in_columns(24, 24)), in_columns(48, 51))
  expect order_book[4].wishes.map(wish => wish.progress(sheet)) == [100, 46]
  expect verdict_on("chisel", sheet) is :unfinished
  expect card_for("chisel", sheet)
    .contains(each("edge 100%", "needs 75%", "crystal 46%", "needs 70%", "one piece"))
}

test "the chisel's coarse edge gets the advice before its cut crystal" {
  expect card_for("chisel", with_grain(in_columns(24, 24))).contains("Hammer along the edge")
}

test "delivering the chisel leaves Shelter open" {
  var game = app.with_cold_sheet(finished_chisel(), place_in_book("chisel"))
  game.shop.accept_petition(:shelter)
  before = copy game.shop.docket
  game.deliver()
  expect game.delivered == 5 and game.shop.docket == before
  screens.check_petition(game)
}

test "a grain of two small pieces is fine only if its whole area is" {
  expect is_fine(with_grain(top(10) + bottom(10)), 0)
  expect not is_fine(with_grain(top(15) + bottom(15)), 0)
}

test "however a sheet is cut up, its crystal is its largest piece" (strokes: [Stroke; 8]) {
  sheet = painted(strokes)
  largest = screens.count_largest_piece(sheet)
  expect crystal_percent(sheet) == 100 * largest / 1872
  for (piece, least) in [("gem", 749), ("turbine", 1404), ("mirror", 1816)] {
    expect accepts(piece, sheet) == (largest >= least)
  }
}

test "however a sheet is cut up, the card is true of it" (strokes: [Stroke; 8], order: u8) {
  screens.check_commission(app.with_cold_sheet(painted(strokes), delivered: order % 6))
}

fn founders_with_impurities(spots: [Spot]) -> Sheet {
  var rng = random.new(1)
  with_impurities(spots, on: Sheet.cast(48, edit rng))
}

fn spoiled_by(impurities: [Spot]) -> List<Str> {
  sheet = founders_with_impurities(impurities)
  ["knife", "gem", "sword", "turbine", "chisel", "mirror"].filter(
    piece => card_for(piece, sheet).contains("Too many impurities")
  )
}

test "a wall down the middle spoils every crystal of over half the sheet, unless it has a gap" {
  expect spoiled_by(each(in_columns(26, 26), stepped_band())) == ["turbine", "chisel", "mirror"]
  gap = each(0, 17, 35)
  expect spoiled_by(in_columns(26, 26).filter(spot => spot / 52 != gap)).is_empty()
}

test "the gem is spoiled once no stretch of metal has 749 cells" {
  walls = in_columns(21, 21) + in_columns(42, 42)
  expect not spoiled_by(walls + top(7)).has("gem")
  expect spoiled_by(walls + top(8)).has("gem")
}

test "however impurities wall a sheet, the card is true of it" (strokes: [Stroke; 4], order: u8) {
  walls = painted(strokes.map(stroke => Stroke { ..stroke, paint: :impurity }))
  sheet = founders_with_impurities(spots_where(spot => walls.cells[spot] is :impurity))
  screens.check_commission(app.with_cold_sheet(sheet, delivered: order % 6))
}
