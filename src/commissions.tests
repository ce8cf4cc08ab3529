import random
import ./helpers { plant_grain, spots_where }

// Plants grains of 4 rows by `columns` along the bottom, from the left.
fn with_bottom_grains(count: Size, columns: Size) -> Sheet {
  var sheet = Sheet.single_crystal()
  for grain in 0..count {
    plant_grain(
      edit sheet,
      spots_where(spot => grid.row(spot) >= 32 and grid.column(spot) / columns == grain),
    )
  }

  sheet
}

test "a grain of 20 cells is fine, and one of 21 isn't" {
  var sheet = with_bottom_grains(1, 5)
  expect Wish.fine_edge(:south, 1).progress(sheet) == 9
  sheet.join(31 * grid.width, :south)
  expect Wish.fine_edge(:south, 1).progress(sheet) == 0
}

test "each edge is judged by its own cells" {
  sheet = with_bottom_grains(13, 2)
  expect Side.all.map(side => Wish.fine_edge(side, 1).progress(sheet)) == [0, 0, 50, 11]
  expect Side.all.map(side => spots_where(spot => is_on_edge(spot, side)).size)
    == [208, 144, 208, 144]
}

test "an edge that's one cell short is refused, and an impurity doesn't count" {
  var sheet = with_bottom_grains(13, 2)
  expect Wish.fine_edge(:south, 50).is_granted(sheet)
  sheet.add_impurity(35 * grid.width)
  expect not Wish.fine_edge(:south, 50).is_granted(sheet)
}

test "work has to be finished and cold" {
  knife = order_book[0]
  expect knife.judge(with_bottom_grains(13, 4), Heat.new(299)) is :accepted
  expect knife.judge(with_bottom_grains(13, 4), Heat.new(300)) is :too_hot
  expect knife.judge(with_bottom_grains(13, 2), Heat.new(299)) is :unfinished
}

test "nobody accepts a sheet that's unworked, or all impurities" {
  var rng = random.new(each(0..20))
  var sheet = Sheet.cast(48, edit rng)
  expect order_book.all(order => order.judge(sheet, Heat.new(20)) is :unfinished)
  for spot in 0..cell_count { sheet.add_impurity(spot) }
  expect order_book.all(order => order.judge(sheet, Heat.new(20)) is :unfinished)
}
