import ./helpers { add_impurities, plant_grain, with_grain }

// Ada has the sheet, apart from the top left cell, which is Bram's.
fn two_grains() -> Sheet { with_grain([0]) }

// What the chronicle says of a change that's made on the town's third day.
fn news_of(change: fn(edit Sheet)) -> List<Text> {
  var sheet = two_grains(), town = Town.new(two_grains(), 0)
  for _ in 0..2 { town.start_next_day() }
  change(edit sheet)
  town.observe(two_grains(), sheet)
  town.chronicle.filter(entry => entry.day == 3).map(entry => town.tell(entry.event))
}

test "the chronicle opens with the founding" {
  town = Town.new(two_grains(), 0)
  expect town.chronicle.map(entry => town.tell(entry.event)) == [
    "The city freezes from the melt, with 2 founders.",
    "Ada Ferrite is the oldest survivor, by a moment.",
  ]
}

test "a border that only moves isn't news" {
  expect news_of((edit sheet) => sheet.join(1, :west)).is_empty()
}

test "a birth names the grain that gave most to it" {
  expect news_of((edit sheet) => plant_grain(edit sheet, [0, 1, 2])) == [
    "Cleo Cobalt is born in the hammered metal of Ada Ferrite.",
    "Bram Anvil gives way to the newborn, aged 2 days.",
  ]
}

test "a lost neighbor is recorded with who absorbed it" {
  expect news_of((edit sheet) => sheet.join(0, :east)) == [
    "Ada Ferrite absorbs a neighbor, Bram Anvil, aged 2 days.",
    "Ada Ferrite has no neighbors left, and is the whole city.",
  ]
}

test "the next oldest succeeds the oldest" {
  news = news_of((edit sheet) => plant_grain(edit sheet, helpers.spots_where(spot => spot > 0)))
  expect news.last() == "Bram Anvil is now the oldest survivor, at 2 days."
}

test "impurities can bury everyone" {
  news = news_of((edit sheet) => add_impurities(edit sheet, grid.spots()))
  expect news == [
    "Ada Ferrite is buried under impurities, aged 2 days.",
    "Bram Anvil is buried under impurities, aged 2 days.",
  ]
}
