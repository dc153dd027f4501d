// Everything that lives in the sea, and the order in which it moves.
import ./life/colony { Colony }
import ./life/dice { Dice }
import ./life/shoals { Shoals }
import ./life/units { tick_seconds }

const meters_per_bird = 4.6

// `width` is in meters.
pub type World {
  pub readonly width: F32,
  pub readonly shoals: Shoals,
  pub readonly colony: Colony,
  pub readonly ticks: Int = 0,
  dice: Dice,
}

pub fn World.new(width: F32, seed: u32 = 1) -> World {
  var dice = Dice(seed)
  birds = (width / meters_per_bird).to_int_clamped(1, 60)
  shoals = Shoals(width, birds, edit dice)
  colony = Colony(width, birds, edit dice)
  World { width, shoals, colony, dice }
}

pub fn World.time(self) -> F32 { F32(@ticks) * tick_seconds }

pub fn World.step(edit self) {
  @ticks += 1
  time = @time()
  @shoals.step(time, @colony.places_under_water(), edit @dice)
  @colony.step(edit @shoals, time, edit @dice)
}
