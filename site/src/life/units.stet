// The rules count in ticks and whole centimeters, and everything else in seconds and meters.
import shading { Vec2, vec2 }
import ../rules/diver { Spot, deepest }
import ../rules/ice { Across, widest_sea }

pub const ticks_per_second = 60
pub const tick_seconds: F32 = 1.0 / 60.0

// Birds keep this many meters from the sides of the sea.
pub const margin = 2

pub fn meters(centimeters: Int) -> F32 { F32(centimeters) / 100 }

pub fn place_of(spot: Spot) -> Vec2 { vec2(meters(spot.x), meters(spot.depth)) }

// These two give the nearest place that the rules know.
pub fn across_at(x: F32) -> Across { (x * 100).round().to_int_clamped(0, widest_sea) }

pub fn spot_at(place: Vec2) -> Spot {
  Spot { x: across_at(place.x), depth: (place.y * 100).round().to_int_clamped(0, deepest) }
}
