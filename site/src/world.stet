// Everything that lives in the sea, and the order in which it moves.
import ./life/dice { Dice }
import ./life/shoals { Shoals }
import ./life/units { tick_seconds }

// `width` is in meters.
pub type World {
  pub readonly width: F32,
  pub readonly shoals: Shoals,
  pub readonly ticks: Int = 0,
  dice: Dice,
}

pub fn World.new(width: F32, seed: u32 = 1) -> World {
  var dice = Dice(seed)
  shoals = Shoals(width, 0, edit dice)
  World { width, shoals, dice }
}

pub fn World.time(self) -> F32 { F32(@ticks) * tick_seconds }

pub fn World.step(edit self) {
  @ticks += 1
  @shoals.step(@time(), [], edit @dice)
}
