// Few spots, so that generated changes run into each other.
type NearSpot = Int where 0 <= it < 6
type Change = join(NearSpot, Side) | sprinkle(NearSpot) | hammer(NearSpot) | birth(List<NearSpot>)

test "the books agree with the cells after any changes" (changes: List<Change>) {
  var sheet = Sheet.single_crystal()
  for change in changes {
    match change {
      :join(spot, side) => sheet.join(spot, side)
      :sprinkle(spot) => sheet.add_impurity(spot)
      :hammer(spot) => sheet.hammer(spot)
      :birth(spots) => sheet.give_birth(spots.map(spot => Spot(spot)))
    }
  }

  expect sheet.areas.values().sum() + sheet.impurities == cell_count
  expect sheet.areas.all((id, area) => area == sheet.cells.count(cell => cell == :metal(id)))
}

test "a cast sheet has as many grains as were asked for" {
  var rng = random.new(each(0..5))
  count = each(1, 2, 48)
  expect Sheet.cast(count, edit rng).areas.size == count
}

test "a grain is born only of hammered metal" {
  var sheet = Sheet.single_crystal()
  sheet.hammer(0)
  sheet.hammer(1)
  sheet.add_impurity(1)
  sheet.give_birth([0, 1, 2])
  expect sheet.cells[..3] == [:metal(1), :impurity, :metal(0)]
  expect not sheet.is_hammered_metal(0)
}

test "a grain is gone when its last cell joins a neighbor" {
  var sheet = Sheet.single_crystal()
  sheet.hammer(0)
  sheet.give_birth([0])
  sheet.join(0, :west)
  expect sheet.area(1) == 1
  sheet.join(0, :east)
  expect sheet.areas.keys() == [0]
}

test "an impurity neither joins a grain nor spreads" {
  var sheet = Sheet.single_crystal()
  sheet.add_impurity(0)
  sheet.join(0, :east)
  sheet.join(1, :west)
  expect sheet.cells[..2] == [:impurity, :metal(0)]
}
