// The state of a game. This module knows nothing about the screen.
import ./commissions { Commission, Verdict, order_book }
import ./grid { Side }
import ./workshop { Workshop }

// At this pace, a day in the city lasts a second.
pub const tick = 100ms
const steps_per_tick = workshop.steps_per_day / 10

pub type App {
  pub shop: Workshop,
  pub is_paused: Bool = false,
  // The number of commissions that have been accepted.
  pub readonly delivered: Size = 0,
}

pub fn App.new(seed: Int) -> App { App { shop: Workshop.new(seed) } }

pub fn App.advance(edit self) {
  for _ in 0..steps_per_tick { @shop.step() }
}

// These are none once every commission has been delivered.
pub fn App.commission(self) -> Commission? { order_book.get(@delivered) }
pub fn App.verdict(self) -> Verdict? { @commission()?.judge(@shop.sheet, @shop.temperatures) }

pub fn App.edges_wanted(self) -> List<Side> {
  order = @commission() else return []
  order.wishes.filter_map(wish => if wish is :fine_edge(side, _) { some(side) } else { none })
}

pub fn App.deliver(edit self) {
  claim @delivered == old @delivered + Int((old self).verdict() == :accepted)

  if @commission() is some(order) and @verdict() == :accepted {
    @shop.record_delivery(order.piece)
    @delivered += 1
  }
}
