// How a diver keeps off the sides of the sea. It steers away as it nears one, can't go right up to
// it, and gives up if it's held there all the same. Lengths are in meters.
import shading { Vec2, clamp, smoothstep, vec2 }
import ./units { margin, tick_seconds }

// A diver starts to steer away this far from a side. The push grows to `steering_weight` at the
// margin, where its own course has a weight of 1.
const steering_range = 9
const steering_weight = 0.7

// A bird that's pressed against a side spends almost no air, so that wouldn't turn it back. It
// gives up once it has been within `beside` of one for this many seconds of a dive.
const seconds_to_give_up = 1.5
const beside = 2.5

// With no air to spare, a bird can only go straight up. So once it's down to this much, it edges
// away by a step on each tick, or it would spend the whole climb against the side.
const last_spare_air = 150
const edging_step = 0.1

fn from_side(x: F32, sea_width: F32) -> F32 { min(x, sea_width - x) }

// What to add to the course of a diver at `x`.
pub fn push_inward(x: F32, sea_width: F32) -> Vec2 {
  inward = smoothstep(steering_range, margin, x) - smoothstep(steering_range, margin, sea_width - x)
  vec2(inward * steering_weight, 0)
}

// Where a stroke from one place to the next ends, once it's kept off the sides.
pub fn keep_off(from: Vec2, to: Vec2, spare_air: Int, sea_width: F32) -> Vec2 {
  gap = if spare_air < last_spare_air {
    min(from_side(from.x, sea_width) + edging_step, beside)
  } else {
    margin
  }

  vec2(clamp(to.x, gap, sea_width - gap), to.y)
}

// The time that one dive has spent beside a side.
pub type SideClock { seconds: F32 = 0 }

pub fn SideClock.new() -> SideClock { SideClock {} }

pub fn SideClock.tick(edit self, x: F32, sea_width: F32) {
  if from_side(x, sea_width) < beside { @seconds += tick_seconds }
}

pub fn SideClock.has_run_out(self) -> Bool { @seconds >= seconds_to_give_up }
