// Everything that lives in the sea, and the order in which it moves.
import ./life/units { tick_seconds }

// `width` is in meters.
pub type World { pub readonly width: F32, pub readonly ticks: Int = 0 }

pub fn World.new(width: F32) -> World { World { width } }

pub fn World.time(self) -> F32 { F32(@ticks) * tick_seconds }

pub fn World.step(edit self) { @ticks += 1 }
