// The settings of the player's tools.
import ./heat { Degrees }

// What the player is playing over the metal.
pub type Jet = off | torch | water

pub table Furnace | degrees: Degrees | next: Furnace {
  off             | heat.room        | :warm
  warm            | 400              | :hot
  hot             | 650              | :off
}

pub table Reach | radius: Size | next: Reach {
  narrow        | 2            | :medium
  medium        | 4            | :wide
  wide          | 7            | :narrow
}
