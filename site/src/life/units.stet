// The rules count in ticks and whole centimeters, and everything else in seconds and meters.

pub const ticks_per_second = 60
pub const tick_seconds: F32 = 1.0 / 60.0
