// The state of a game. This module knows nothing about the screen.
import ./workshop { Workshop }

// At this pace, a day in the city lasts a second.
pub const tick = 100ms
const steps_per_tick = workshop.steps_per_day / 10

pub type App { pub shop: Workshop, pub is_paused: Bool = false }

pub fn App.new(seed: Int) -> App { App { shop: Workshop.new(seed) } }

pub fn App.advance(edit self) {
  for _ in 0..steps_per_tick { @shop.step() }
}
