// Draws the sheet. A character holds two pixels, one above the other, so that pixels are square.
import colors
import math { tau }
import extra/tui { Frame, Style }
import ./commissions
import ./grid { Side, Spot }
import ./heat { Degrees }
import ./growth
import ./sheet { GrainId, Sheet }
import ./workshop { Workshop }

// A color in Oklab, where an even mix looks even.
data Tint { lightness: F64, a: F64, b: F64 }

const soot = Tint { lightness: 0.1, a: 0.0, b: 0.0 }
const chalk = Tint { lightness: 1.0, a: 0.0, b: 0.0 }
const frost = Tint { lightness: 0.45, a: -0.02, b: -0.09 }
const ember = Tint { lightness: 0.65, a: 0.2, b: 0.12 }
const blaze = Tint { lightness: 0.95, a: 0.04, b: 0.19 }

const dot = '·'
const star = '*'

// No metal is this vivid, at any heat.
const star_style = Style { color: :rgb(255, 255, 255), background: :rgb(215, 0, 215), bold: true }

fn Tint.mix(self, other: Tint, share: F64) -> Tint {
  Tint {
    lightness: @lightness + (other.lightness - @lightness) * share,
    a: @a + (other.a - @a) * share,
    b: @b + (other.b - @b) * share,
  }
}

fn Tint.color(self) -> tui.Color {
  color = colors.oklab(@lightness, @a, @b)
  :rgb(color.red(), color.green(), color.blue())
}

// Hues are a golden angle apart, so grains that are born together look different.
fn grain_tint(id: GrainId) -> Tint {
  hue = F64(id) * 0.381966 * tau
  Tint { lightness: 0.62 + 0.055 * F64(id % 4), a: 0.11 * hue.cos(), b: 0.11 * hue.sin() }
}

pub fn grain_color(id: GrainId) -> tui.Color { grain_tint(id).color() }

// Cold metal is dull and blue, and hot metal glows red and then yellow.
fn Tint.at_temperature(self, degrees: Degrees) -> Tint {
  if growth.is_cold(degrees) { return @mix(frost, 0.4) }
  warmth = growth.warmth(degrees)
  @mix(ember.mix(blaze, warmth * warmth), 0.65 * warmth)
}

// The sheet's size in pixels.
data Scale { width: Int, height: Int }

// The largest picture of the sheet's shape that fits in this many characters.
fn Scale.fitting(columns: Size, rows: Size) -> Scale {
  width = min(columns, 2 * rows * grid.width / grid.height)
  Scale { width, height: (width * grid.height / grid.width).round_up(2) }
}

// The columns and rows that the picture uses, of those that it's offered.
pub fn size_within(columns: Size, rows: Size) -> (Size, Size) {
  scale = Scale.fitting(columns, rows)
  (scale.width, scale.height / 2)
}

// The cell under the middle of a pixel.
fn Scale.spot_at(self, x: Size, y: Size) -> Spot? {
  grid.spot_at((2 * x + 1) * grid.width / (2 * @width), (2 * y + 1) * grid.height / (2 * @height))
}

// The cells that a character's upper and lower halves show.
fn Scale.spots_behind(self, column: Size, row: Size) -> (Spot, Spot) {
  upper = @spot_at(column, 2 * row) else panic("the character is in the picture")
  lower = @spot_at(column, 2 * row + 1) else panic("the picture's height is even")
  (upper, lower)
}

// The column and row of the character that shows the middle of a cell.
fn Scale.place_of(self, spot: Spot) -> (Int, Int) {
  x = (2 * grid.column(spot) + 1) * @width / (2 * grid.width)
  y = (2 * grid.row(spot) + 1) * @height / (2 * grid.height)
  (x, y / 2)
}

// A border is drawn on the grain to its left or above it, like a shadow.
fn is_border(shop: Workshop, scale: Scale, x: Size, y: Size, id: GrainId) -> Bool {
  [scale.spot_at(x + 1, y), scale.spot_at(x, y + 1)].any(next => {
    next is some(spot) and shop.sheet.grain_at(spot) is some(other) and other != id
  })
}

fn is_rim_of_reach(shop: Workshop, spot: Spot) -> Bool {
  radius = shop.reach.radius
  radius * (radius - 1) < grid.distance_squared(spot, shop.hand) <= radius * (radius + 1)
}

// Hammered metal is checkered with these.
fn checker(x: Size, y: Size) -> Tint {
  if (x + y) % 2 == 0 { soot } else { chalk }
}

fn pixel(shop: Workshop, scale: Scale, x: Size, y: Size, mark: Tint) -> Tint {
  spot = scale.spot_at(x, y) else panic("the pixel is in the picture")
  id = shop.sheet.grain_at(spot) else return soot

  var tint = grain_tint(id).at_temperature(shop.temperatures.at(spot))
  if shop.sheet.hammered[spot] { tint = tint.mix(mark, 0.25) }
  if is_border(shop, scale, x, y, id) { tint = tint.mix(soot, 0.45) }
  if is_rim_of_reach(shop, spot) { tint = tint.mix(chalk, 0.55) }
  tint
}

// Draws one character in color: its two pixels, or a letter on a mix of them.
fn paint(edit frame: Frame, shop: Workshop, scale: Scale, x: Size, row: Size, letter: Char?) {
  // A light square and a dark one would cancel out in the mix, so there both pixels get the same.
  lower_mark = checker(x, 2 * row + 1)
  upper_mark = if letter is none { checker(x, 2 * row) } else { lower_mark }
  upper = pixel(shop, scale, x, 2 * row, upper_mark)
  lower = pixel(shop, scale, x, 2 * row + 1, lower_mark)
  paper = if letter is none { lower } else { upper.mix(lower, 0.5) }
  ink = if letter is none { upper } else if paper.lightness < 0.5 { chalk } else { soot }
  frame.put(x, row, "{letter else '▀'}", Style { color: ink.color(), background: paper.color() })
}

// What a character shows on a terminal that has too few colors to tell grains apart. There's
// room for one thing, so the player's own doings come first.
fn plain_glyph(shop: Workshop, scale: Scale, column: Size, row: Size, has_dot: Bool) -> Char {
  (upper, lower) = scale.spots_behind(column, row)
  (some(upper_id), some(lower_id)) =
    (shop.sheet.grain_at(upper), shop.sheet.grain_at(lower)) else return '●'

  if is_rim_of_reach(shop, upper) or is_rim_of_reach(shop, lower) { return 'o' }
  if shop.sheet.hammered[upper] or shop.sheet.hammered[lower] { return 'x' }
  if has_dot { return dot }
  match (
    is_border(shop, scale, column, 2 * row, upper_id),
    is_border(shop, scale, column, 2 * row + 1, lower_id),
  ) {
    (true, true) => '█'
    (true, false) => '▀'
    (false, true) => '▄'
    (false, false) => ' '
  }
}

// A stretch of one row of characters that lies wholly inside a grain.
data Span { grain: GrainId, column: Int, row: Int, length: Int }

fn spans(sheet: Sheet, scale: Scale) -> List<Span> {
  var found = List<Span>()
  for row in 0..scale.height / 2 {
    var previous: GrainId? = none
    for column in 0..scale.width {
      (upper, lower) = scale.spots_behind(column, row)
      owner = if sheet.cells[upper] == sheet.cells[lower] { sheet.grain_at(upper) } else { none }
      if owner is some(grain) {
        if owner != previous { found.push(Span { grain, column, row, length: 0 }) }
        found[found.size - 1].length += 1
      }

      previous = owner
    }
  }

  found
}

// Characters to write over the picture, by column and row.
type Lettering = Map<(Int, Int), Char>

// Writes each grain's name across it, on the middle one of the rows that have room.
fn add_names(edit lettering: Lettering, shop: Workshop, scale: Scale) {
  for grain, its_spans in spans(shop.sheet, scale).group_by(span => span.grain) {
    name = shop.town.given_name(grain)
    roomy = its_spans.filter(span => span.length >= name.size + 2)
    chosen = roomy.get(roomy.size / 2) else continue
    start = chosen.column + (chosen.length - name.size) / 2
    for at, letter in name.char_list() { lettering[(start + at, chosen.row)] = letter }
  }
}

// The characters that could bear a citizen's star, the best first. That's one that spares the
// names, shows no other grain, and is near the citizen's middle.
fn star_places(lettering: Lettering, sheet: Sheet, scale: Scale, id: GrainId) -> List<(Int, Int)> {
  own = grid.spots().filter(spot => sheet.grain_at(spot) == id)
  middle = grid.spot_at(own.sum(grid.column) / own.size, own.sum(grid.row) / own.size)
    else panic("a grain's middle is on the sheet")
  ranked = own.sorted_by(spot => {
    (column, row) = scale.place_of(spot)
    (upper, lower) = scale.spots_behind(column, row)
    strangers = [upper, lower].count(shown => sheet.grain_at(shown) != id)
    (lettering.has((column, row)), strangers, grid.distance_squared(spot, middle))
  })

  Set.of(ranked.map(spot => scale.place_of(spot))).keys()
}

// Two citizens can share a character, so whoever has the fewest left chooses next.
fn add_stars(edit lettering: Lettering, sheet: Sheet, scale: Scale, citizens: [GrainId]) {
  var waiting = citizens.map(id => star_places(lettering, sheet, scale, id))
  while waiting.find_min_by(places => places.size) is some(next) {
    // If none is left, each of its characters has a star already.
    [chosen, ..] = waiting.remove(next) else continue
    lettering[chosen] = star
    for edit places in waiting { places.retain(place => place != chosen) }
  }
}

// Dots mark metal that's still too coarse, on the edges that a commission asks for. A dot blends
// its character's two cells, so it would hide an impurity.
fn is_dotted(sheet: Sheet, scale: Scale, edges: [Side], column: Size, row: Size) -> Bool {
  (upper, lower) = scale.spots_behind(column, row)
  if sheet.cells[upper] is :impurity or sheet.cells[lower] is :impurity { return false }
  [upper, lower].any(spot => {
    edges.any(side => commissions.is_on_edge(spot, side)) and not commissions.is_fine(sheet, spot)
  })
}

pub fn draw(edit frame: Frame, shop: Workshop, edges: [Side], has_color: Bool) {
  scale = Scale.fitting(frame.columns, frame.rows)
  if scale.height == 0 { return }

  var lettering: Lettering = Map()
  add_names(edit lettering, shop, scale)
  if shop.docket.open is some(attempt) {
    add_stars(edit lettering, shop.sheet, scale, attempt.petition.citizens)
  }

  lettering[scale.place_of(shop.hand)] = '+'

  for row in 0..scale.height / 2 {
    for column in 0..scale.width {
      letter = lettering.get((column, row))
      has_dot = is_dotted(shop.sheet, scale, edges, column, row)
      if has_color and letter == star {
        frame.put(column, row, "{star}", star_style)
      } else if has_color {
        paint(edit frame, shop, scale, column, row, letter else if has_dot { dot } else { none })
      } else {
        glyph = letter else plain_glyph(shop, scale, column, row, has_dot)
        frame.put(column, row, "{glyph}", Style {})
      }
    }
  }
}
