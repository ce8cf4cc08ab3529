import ./app
import ./helpers { bury_cell, move_to, pass_days, plant_grain, set_furnace, set_reach, with_grain }
import ./petitions { Kind, Petition }
import ./tools { Furnace, Reach }

fn drawn(shop: Workshop, size: (Int, Int), has_color: Bool, edges: [Side] = []) -> Text {
  var frame = Frame.new(size)
  draw(edit frame, shop, edges, has_color)
  frame.text()
}

test "the picture fits its room" (columns: u8, rows: u8) {
  (width, height) = size_within(columns, rows)
  expect width <= columns and height <= rows
}

expect size_within(52, 18) == (52, 18) and size_within(200, 36) == (104, 36)

test "the hand is drawn in every corner, at any size" {
  var shop = Workshop.new(1)
  shop.move_hand(each(:north, :south), 99)
  shop.move_hand(each(:east, :west), 99)
  expect drawn(shop, each((3, 1), (52, 18), (77, 31)), each(true, false)).count("+") == 1
}

test "nothing is drawn where there's no room" {
  expect drawn(Workshop.new(1), each((0, 0), (1, 1), (9, 0)), true).is_blank()
}

test "impurities and hammer marks show without color" {
  var shop = Workshop.new(1)
  shop.hammer()
  shop.sprinkle()
  picture = drawn(shop, (52, 18), false)
  expect picture.contains("●") and picture.contains("xx")
}

test "the torch makes metal brighter, and water makes it bluer" {
  tint = grain_tint(each(0..8))
  expect tint.at_temperature(1200).lightness > tint.at_temperature(400).lightness
  expect tint.at_temperature(20).b < tint.at_temperature(400).b
}

test "every large grain wears its name" {
  shop = Workshop.new(1)
  picture = drawn(shop, (104, 36), each(true, false))
  for id, area in shop.sheet.areas {
    if area >= 30 { expect picture.contains(shop.town.given_name(id)) }
  }
}

test "only the edge that's wanted is dotted" {
  rows = drawn(Workshop.new(1), (52, 18), each(true, false), [:south]).lines()
  for at, row in rows { expect row.contains("·") == (at >= 16) }
}

// Otherwise the hand could land on the metal next to it.
test "what's written on a cell lands on a character that shows that cell" {
  scale = Scale.fitting(each(52..=160), 99)
  for spot in 0..grid.cell_count {
    (column, row) = scale.place_of(spot)
    (upper, lower) = scale.spots_behind(column, row)
    expect upper == spot or lower == spot
  }
}

test "the ring is the rim of what the hammer marks" {
  var shop = Workshop.new(1)
  set_reach(edit shop, each(Reach.all))
  shop.hammer()
  marks = shop.sheet.hammered
  rows = drawn(shop, (52, 18), false).lines()
  for spot in 0..grid.cell_count {
    is_outermost =
      Side.all.any(side => grid.neighbor(spot, side) is some(other) and not marks[other])
    if marks[spot] and is_outermost { expect is_rim_of_reach(shop, spot) }
    if not marks[spot] or spot == shop.hand { expect not is_rim_of_reach(shop, spot) }
  }

  expect rows.any(row => row.contains("oo"))
}

test "the hand is drawn where it is" {
  (column, row) = each((0, 0), (51, 35), (7, 21))
  var shop = Workshop.new(1)
  move_to(edit shop, 52 * row + column)
  expect drawn(shop, (52, 18), true).lines()[row / 2].char_list()[column] == '+'
}

test "a name is written only on the grain that has it" {
  shop = Workshop.new(each(1..4))
  for row, line in drawn(shop, (104, 36), true).lines() {
    var column = 0
    for word in line.char_list().chunks_by(letter => letter == '▀') {
      written = word.map(letter => "{letter}").join("")
      if not word.has('▀') and not word.has('+') {
        for at in column..column + word.size {
          expect shop.sheet.grain_at(52 * row + at / 2) is some(id)
            and shop.town.given_name(id) == written
        }
      }

      column += word.size
    }
  }
}

// The color that each cell is drawn in, leaving out those that are written over.
fn colors_of(shop: Workshop) -> Map<Spot, tui.Color> {
  var found = Map<Spot, tui.Color>()
  for row, letters in characters_of(shop, 52, true, []) {
    for column, (letter, style) in letters {
      if letter != '▀' { continue }
      found[104 * row + column] = style.color
      found[104 * row + 52 + column] = style.background
    }
  }

  found
}

test "a cell has its grain's color and its own glow, unless something marks it" {
  var shop = Workshop.new(1)
  shop.toggle_jet(:torch)
  pass_days(edit shop, 1)
  shop.move_hand(:west, 15)
  shop.hammer()
  shop.sprinkle()
  shop.move_hand(:north, 12)

  (sheet, shown) = (shop.sheet, colors_of(shop))
  expect shown.size > 1500
  for spot, color in shown {
    id = sheet.grain_at(spot) else {
      expect color == soot.color()
      continue
    }

    has_border = [Side.east, :south].any(side => {
      grid.neighbor(spot, side) is some(next) and sheet.cells[next] is :metal(other) and other != id
    })

    is_marked = has_border or sheet.hammered[spot] or is_rim_of_reach(shop, spot)
    expect (color != grain_tint(id).at_temperature(shop.temperatures.at(spot)).color()) == is_marked
  }
}

test "the wide ring has a top and a bottom without color" {
  var shop = Workshop.new(1)
  set_reach(edit shop, :wide)
  rows = drawn(shop, (52, 18), false).lines()
  for row in [5, 12] { expect rows[row].char_list()[24..27] == "ooo".char_list() }
}

// From one character for each column of cells, to three.
type Columns = Int where 52 <= it <= 160

// Calls `inspect` with each character's place and the two cells that it shows.
fn each_character(columns: Columns, inspect: fn(Size, Size, [Spot])) {
  scale = Scale.fitting(columns, 99)
  for row in 0..scale.height / 2 {
    for column in 0..scale.width {
      (upper, lower) = scale.spots_behind(column, row)
      inspect(column, row, [upper, lower])
    }
  }
}

fn characters_of(
  shop: Workshop,
  columns: Columns,
  has_color: Bool,
  edges: [Side],
) -> List<List<(Char, Style)>> {
  var frame = Frame.new((columns, 99))
  draw(edit frame, shop, edges, has_color)
  frame.runs().map(runs => {
    var line = runs.flat_map(run => run.text.char_list().map(letter => (letter, run.style)))
    line.grow_to(columns, (' ', Style {}))
    line
  })
}

// The places of the hand and the names. In color they are the only letters, so a name's o or x
// can't be mistaken for a mark.
fn written_places(shop: Workshop, columns: Columns) -> Set<(Int, Int)> {
  var places = Set<(Int, Int)>()
  for row, line in characters_of(shop, columns, true, []) {
    for column, (letter, _) in line {
      if letter is not '▀' | ' ' { places.add((column, row)) }
    }
  }

  places
}

test "without color, the ring goes all around what the hammer marks" (
  hand: Spot,
  reach: Reach,
  columns: Columns,
  edges: [Side; 2],
) {
  var shop = Workshop.new(1)
  set_reach(edit shop, reach)
  move_to(edit shop, hand)
  (shown, written) = (characters_of(shop, columns, false, edges), written_places(shop, columns))

  shop.hammer()
  marks = shop.sheet.hammered
  each_character(columns, (column, row, spots) => {
    if written.has((column, row)) { return }
    is_outermost = spots.any(spot => {
      marks[spot]
        and Side.all.any(side => grid.neighbor(spot, side) is some(next) and not marks[next])
    })

    if is_outermost { expect shown[row][column].0 == 'o' }
    if not spots.any(spot => marks[spot]) { expect shown[row][column].0 != 'o' }
  })
}

fn is_coarse_on(shop: Workshop, edges: [Side], spot: Spot) -> Bool {
  edges.any(edge => commissions.is_on_edge(spot, edge))
    and shop.sheet.cells[spot] is :metal(id)
    and shop.sheet.area(id) > 20
}

fn check_dots(columns: Columns, has_color: Bool, edge: Side) {
  shop = Workshop.new(1)
  (shown, written) =
    (characters_of(shop, columns, has_color, [edge]), written_places(shop, columns))
  each_character(columns, (column, row, spots) => {
    if written.has((column, row)) { return }
    expect (shown[row][column].0 == '·') == spots.any(spot => is_coarse_on(shop, [edge], spot))
  })
}

test "at 120 by 40, the dots leave no gaps in coarse metal" {
  check_dots(92, each(true, false), each(Side.all))
}

test "at any size, the dots leave no gaps in coarse metal" (
  columns: Columns,
  has_color: Bool,
  edge: Side,
) {
  check_dots(columns, has_color, edge)
}

fn brightness(color: tui.Color) -> Int {
  :rgb(red, green, blue) = color else panic("the picture is in true color")
  Int(red) + Int(green) + Int(blue)
}

test "hammer marks show through the dots on a cold edge" {
  var shop = Workshop.new(1)
  set_furnace(edit shop, :off)
  pass_days(edit shop, 3)
  move_to(edit shop, 52 * 34 + 10)
  shop.hammer()
  move_to(edit shop, 0)

  if each(true, false) {
    line = characters_of(shop, 52, true, [:south])[17]
    expect (brightness(line[11].1.background) - brightness(line[12].1.background)).abs() > 100
  } else {
    expect drawn(shop, (52, 18), false, [:south]).lines()[17].contains("xx")
  }
}

test "without color, each impurity and hammer mark shows, on any edge" (
  hand: Spot,
  columns: Columns,
  edges: [Side; 2],
) {
  var shop = Workshop.new(1)
  set_reach(edit shop, :wide)
  move_to(edit shop, hand)
  shop.hammer()
  shop.sprinkle()

  (shown, written) = (characters_of(shop, columns, false, edges), written_places(shop, columns))
  each_character(columns, (column, row, spots) => {
    if written.has((column, row)) { return }
    letter = shown[row][column].0
    expect (letter == '●') == spots.any(spot => shop.sheet.cells[spot] is :impurity)
    if letter is not '●' | 'o' {
      expect (letter == 'x') == spots.any(spot => shop.sheet.hammered[spot])
    }
  })
}

test "in color, hammered metal is lighter and darker by turns, whatever is written on it" (
  hand: Spot,
  columns: Columns,
  edges: [Side; 2],
) {
  var shop = Workshop.new(1)
  set_reach(edit shop, :wide)
  move_to(edit shop, hand)
  before = characters_of(shop, columns, true, edges)
  shop.hammer()
  after = characters_of(shop, columns, true, edges)

  var changes = Map<(Int, Int), Int>()
  each_character(columns, (column, row, spots) => {
    change =
      brightness(after[row][column].1.background) - brightness(before[row][column].1.background)
    if spots.all(spot => shop.sheet.hammered[spot]) { changes[(column, row)] = change }
    if not spots.any(spot => shop.sheet.hammered[spot]) { expect change == 0 }
  })

  expect changes.size > 10
  for (column, row), change in changes {
    if changes.get((column + 1, row)) is some(next) { expect change * next < 0 }
  }
}

fn oklab_of(color: tui.Color) -> (F64, F64, F64) {
  :rgb(red, green, blue) = color else panic("the picture is in true color")
  colors.rgb(red, green, blue).to_oklab()
}

// From 0 for black to 1 for white, in steps that look even.
fn lightness(color: tui.Color) -> F64 { oklab_of(color).0 }

test "a border is far darker than the grains on both sides, and far lighter than an impurity" {
  var shop = Workshop.new(each(1..4))
  set_furnace(edit shop, each(Furnace.all))
  pass_days(edit shop, each(0, 3))

  sheet = shop.sheet
  var borders = Map<Spot, F64>(), insides = Map<Spot, F64>()
  for spot, color in colors_of(shop) {
    if is_rim_of_reach(shop, spot) { continue }
    has_border = [Side.east, :south].any(side => {
      grid.neighbor(spot, side) is some(next) and sheet.cells[next] != sheet.cells[spot]
    })

    if has_border { borders[spot] = lightness(color) } else { insides[spot] = lightness(color) }
  }

  expect borders.size > 300
  for spot, border in borders {
    expect border > soot.lightness + 0.2
    for inside in grid.disc(spot, 1).filter_map(near => insides.get(near)) {
      expect inside > border + 0.13
    }
  }
}

test "the hand, names and dots stand out, even on a border or an impurity" (hand: Spot) {
  var shop = Workshop.new(1)
  bury_cell(edit shop, hand)
  for line in characters_of(shop, 52, true, [:south])[..18] {
    for (letter, style) in line {
      if letter != '▀' {
        expect (lightness(style.color) - lightness(style.background)).abs() > 0.35
      }
    }
  }
}

// Each petitioner has a star, unless it's under the hand, and each star is on a petitioner.
fn check_stars(shop: Workshop, columns: Columns, has_color: Bool) {
  citizens = shop.docket.open?.petition.citizens else panic("a petition is open")
  shown = characters_of(shop, columns, has_color, Side.all)
  var marked = Set<GrainId>(), stars = 0
  each_character(columns, (column, row, spots) => {
    letter = shown[row][column].0
    if letter is not '*' | '+' { return }
    bearers = citizens.filter(id => spots.any(spot => shop.sheet.grain_at(spot) == id))
    marked.extend(bearers)
    if letter == '*' {
      expect not bearers.is_empty()
      stars += 1
    }
  })

  expect marked == Set.of(citizens) and stars <= citizens.size
}

test "each petitioner bears a star, whatever else is on its cells" (
  seed: u8,
  kind: Kind,
  hand: Spot,
  columns: Columns,
  has_color: Bool,
) {
  var shop = Workshop.new(seed)
  shop.accept_petition(kind)
  set_reach(edit shop, :wide)
  move_to(edit shop, hand)
  shop.hammer()
  shop.sprinkle()
  check_stars(shop, columns, has_color)
}

test "a star spares the names" {
  var shop = Workshop.new(each(1..4))
  size = each((52, 18), (92, 34))
  before = drawn(shop, size, true)
  shop.accept_petition(each(Kind.all))
  after = drawn(shop, size, true)
  expect after.contains("*") and after.replace("*", "▀") == before
}

// Shelter is open for citizens who have just these cells.
fn sheltering(grains: [List<Spot>]) -> Workshop {
  var sheet = Sheet.single_crystal()
  for spots in grains { plant_grain(edit sheet, spots) }
  workshop.with_petition(workshop.with_cold_sheet(sheet), Petition {
    kind: :shelter,
    citizens: [1, 2, 3],
  })
}

test "a petitioner of one cell bears a star, even if another shares its character" (
  columns: Columns,
  has_color: Bool,
) {
  shop = sheltering([[0], [52], [1871]])
  check_stars(shop, 52, has_color)
  check_stars(shop, columns, has_color)
}

test "petitioners who share characters each have their own star, if there are enough" {
  shop = each(sheltering([[0, 1], [52], [53, 2]]), sheltering([[0, 1], [2, 53], [52, 54]]))
  expect drawn(shop, (52, 18), each(true, false)).starts_with("***")
}

test "only the hand hides a star, and not the ring, a hammer mark or an impurity" {
  var sheet = with_grain([4])
  sheet.add_impurity(52 + 4)
  var shop =
    workshop.with_petition(workshop.with_cold_sheet(sheet), Petition { kind: :wall, citizens: [1] })
  hand = each(0..5)
  move_to(edit shop, hand)
  shop.hammer()
  expect drawn(shop, (52, 18), each(true, false)).char_list()[4]
    == if hand == 4 { '+' } else { '*' }
}

test "a small picture has a star even for a cell that it leaves out, and an empty one has none" {
  shop = sheltering([[0], [51], [1871]])
  expect drawn(shop, (13, 5), each(true, false)).count("*") == 3
  expect drawn(shop, each((0, 0), (1, 1), (9, 0)), true).is_blank()
}

// How far apart two colors look. Black and white are 1 apart.
fn color_distance(first: tui.Color, second: tui.Color) -> F64 {
  (one, other) = (oklab_of(first), oklab_of(second))
  ((one.0 - other.0).powi(2) + (one.1 - other.1).powi(2) + (one.2 - other.2).powi(2)).sqrt()
}

test "in color, a star is bold, on a color that's unlike any other in the picture" {
  var shop = Workshop.new(each(1..4))
  set_furnace(edit shop, each(Furnace.all))
  shop.toggle_jet(:torch)
  shop.hammer()
  pass_days(edit shop, 3)
  shop.accept_petition(:shelter)

  shown = characters_of(shop, 52, true, [:south])[..18].join([])
  stars = shown.filter(((letter, _)) => letter == '*').map(((_, style)) => style)
  expect stars.size == 3
  for marked in stars {
    expect marked.bold and lightness(marked.color) - lightness(marked.background) > 0.35
    for (_, style) in shown.filter(((letter, _)) => letter != '*') {
      expect color_distance(marked.background, style.color) > 0.15
      expect color_distance(marked.background, style.background) > 0.15
    }
  }

  expect characters_of(shop, 52, false, []).join([]).all(((_, style)) => style == Style {})
}

test "in color, impurities on the knife's edge are black and have no dot" {
  var shop = app.App.new(1).shop
  set_reach(edit shop, :narrow)
  shop.move_hand(:south, 16)
  shop.move_hand(:west, 16)
  for _ in 0..4 { shop.sprinkle() }
  shop.move_hand(:north, 16)

  shown = characters_of(shop, 52, true, [:south])
  impurities = helpers.spots_where(spot => shop.sheet.cells[spot] is :impurity)
  expect impurities.size == 4
  for spot in impurities {
    (column, row) = (spot % 52, spot / 52)
    partner = if row % 2 == 0 { spot + 52 } else { spot - 52 }
    expect row >= 32 and shop.sheet.grain_at(partner) is some(id) and shop.sheet.area(id) > 20
    (letter, style) = shown[row / 2][column]
    expect letter == '▀'
      and soot.color() == if row % 2 == 0 { style.color } else { style.background }
  }
}

test "in color, each impurity is black on any edge, and only coarse metal without one has a dot" (
  seed: u8,
  columns: Columns,
  edges: [Side; 2],
  is_hammered: Bool,
) {
  var shop = Workshop.new(seed)
  set_reach(edit shop, :wide)
  for side in Side.all {
    shop.move_hand(side, 99)
    if is_hammered { shop.hammer() }
    for _ in 0..8 { shop.sprinkle() }
  }

  (shown, undotted) =
    (characters_of(shop, columns, true, edges), characters_of(shop, columns, true, []))
  each_character(columns, (column, row, spots) => {
    (letter, style) = shown[row][column]
    if letter != '·' { expect (letter, style) == undotted[row][column] }
    if undotted[row][column].0 != '▀' { return }

    for half, color in [style.color, style.background] {
      if shop.sheet.cells[spots[half]] is :impurity {
        expect (letter, color) == ('▀', soot.color())
      }
    }

    if spots.all(spot => shop.sheet.cells[spot] is :metal(_)) {
      expect (letter == '·') == spots.any(spot => is_coarse_on(shop, edges, spot))
    }
  })
}
