// The temperature of each cell. Heat spreads sideways, and settles to that of the furnace.
import ./grid { Side, Spot, cell_count }

pub const room = 20
pub const flame = 1200

// Celsius. Nothing is colder than the room or hotter than the torch.
pub type Degrees = Int where room <= it <= flame

// Temperatures are kept in thousandths of a degree, so that slow cooling isn't rounded away.
const scale = 1000
type Millidegrees = Int where room * scale <= it <= flame * scale

// How much of the gap to another temperature is closed in one step.
pub type PerMille = Int where 0 <= it <= 1000
const conduction: PerMille = 60
const settling: PerMille = 4

pub type Heat { cells: List<Millidegrees> }
  claim @cells.size == cell_count

pub fn Heat.new(degrees: Degrees) -> Heat {
  Heat { cells: List.filled(cell_count, Millidegrees(degrees * scale)) }
}

pub fn Heat.at(self, spot: Spot) -> Degrees { rounded(@cells[spot]) }

pub fn Heat.hottest(self) -> Degrees {
  claim every spot in 0..cell_count { @at(spot) <= result }

  rounded(@cells.max() else panic("the sheet has cells"))
}

// Moves these spots toward a temperature, as a flame or a jet of water does.
pub fn Heat.expose(edit self, spots: [Spot], target: Degrees, rate: PerMille) {
  for spot in spots { @cells[spot] = toward(@cells[spot], target * scale, rate) }
}

pub fn Heat.step(edit self, furnace: Degrees) {
  @cells = List.filled_by(cell_count, spot => {
    conducted = toward(@cells[spot], @surroundings(spot), conduction)
    toward(conducted, furnace * scale, settling)
  })
}

// The mean of a cell's four neighbors. No heat crosses the sheet's edge, so there the cell stands
// in for the neighbor that it lacks.
fn Heat.surroundings(self, spot: Spot) -> Millidegrees {
  Side.all.sum(side => @cells[grid.neighbor(spot, side) else spot]) / 4
}

fn toward(from: Millidegrees, to: Millidegrees, rate: PerMille) -> Millidegrees {
  from + (to - from) * rate / 1000
}

fn rounded(temperature: Millidegrees) -> Degrees { (temperature + scale / 2) / scale }

test "heat spreads evenly from a hot spot" {
  center = 10 * grid.width + 10
  var heat = Heat.new(room)
  heat.expose([center], flame, 1000)
  expect heat.hottest() == flame

  heat.step(room)
  around = Side.all.filter_map(side => grid.neighbor(center, side)).map(spot => heat.at(spot))
  expect room < around[0] < heat.at(center) < flame
  expect around.all(degrees => degrees == around[0])
  expect heat.at(center + 2) == room
}

test "no heat wraps around the sheet's edges" {
  corner = each(0, grid.width - 1, cell_count - grid.width, cell_count - 1)
  var heat = Heat.new(room)
  heat.expose([corner], flame, 1000)
  heat.step(room)
  for spot in 0..cell_count {
    expect (heat.at(spot) > room) == (grid.distance_squared(spot, corner) <= 1)
  }
}

test "the whole sheet settles to the furnace's temperature" {
  var heat = Heat.new(each(room, flame))
  for _ in 0..2500 { heat.step(500) }
  for spot in 0..cell_count { expect heat.at(spot) == 500 }
}
