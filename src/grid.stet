// The shape of the sheet: where its cells are, and which of them are neighbors.

pub const width = 52
pub const height = 36
pub const cell_count = width * height

// A cell's place, counted along the rows from the top left.
pub type Spot = Int where 0 <= it < cell_count

pub const middle: Spot = height / 2 * width + width / 2

pub table Side | dx: Int | dy: Int {
  north        | 0       | -1
  east         | 1       | 0
  south        | 0       | 1
  west         | -1      | 0
}

pub fn spots() -> List<Spot> { List.filled_by(cell_count, spot => Spot(spot)) }

pub fn column(spot: Spot) -> Int { spot % width }
pub fn row(spot: Spot) -> Int { spot / width }

// Returns none for a place that's off the sheet.
pub fn spot_at(x: Int, y: Int) -> Spot? {
  if 0 <= x < width and 0 <= y < height { y * width + x } else { none }
}

pub fn offset(spot: Spot, dx: Int, dy: Int) -> Spot? { spot_at(column(spot) + dx, row(spot) + dy) }

pub fn neighbor(spot: Spot, side: Side) -> Spot? {
  // Neighbors share a side, so nothing wraps around the sheet's edges.
  claim if result is some(other) {
    (column(other) - column(spot)).abs() + (row(other) - row(spot)).abs() == 1
  }

  offset(spot, side.dx, side.dy)
}

pub fn distance_squared(a: Spot, b: Spot) -> Int {
  (dx, dy) = (column(a) - column(b), row(a) - row(b))
  dx * dx + dy * dy
}

// The middle of the cell is inside a circle that's this many cells across.
pub spec fn is_in_circle(spot: Spot, center: Spot, diameter: Int) -> Bool {
  (dx, dy) = (spot % width - center % width, spot / width - center / width)
  4 * (dx * dx + dy * dy) < diameter * diameter
}

// The spots within `radius` and a half of the center. The half makes small discs look round.
pub fn disc(center: Spot, radius: Size) -> List<Spot> {
  claim every spot: Spot {
    result.has(spot) == is_in_circle(spot, center, 2 * radius + 1)
  }

  var inside = List<Spot>()
  for dy in -radius..radius + 1 {
    for dx in -radius..radius + 1 {
      invariant every spot: Spot {
        inside.has(spot)
          == (is_in_circle(spot, center, 2 * radius + 1)
            and (row(spot) - row(center) < dy
              or (row(spot) - row(center) == dy and column(spot) - column(center) < dx)))
      }

      if dx * dx + dy * dy <= radius * (radius + 1) and offset(center, dx, dy) is some(spot) {
        inside.push(spot)
      }
    }
  }

  inside
}

expect Side.all.filter_map(side => neighbor(0, side)) == [1, width]
expect neighbor(width - 1, :east) is none and neighbor(cell_count - 1, :south) is none
expect disc(0, 1) == [0, 1, width, width + 1]
expect disc(10 * width + 10, 2).size == 21
