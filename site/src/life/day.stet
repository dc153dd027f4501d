// The time of day, which the fish, the birds and the picture all go by.
import math { tau }
import shading { Vec2, direction, fract, smoothstep, vec2 }

pub const day_seconds = 240

// Where the sun is on its round. x runs from -1 in the morning to 1 in the evening, and y is above
// 0 by day. This is the far north in spring, so the night is short.
pub fn sun(time: F32) -> Vec2 {
  around = direction(fract(time / day_seconds) * tau - 1.05)
  vec2(-around.x, around.y * 0.7 + 0.3)
}

// This runs from 0 at night to 1 in full day.
pub fn daylight(time: F32) -> F32 { smoothstep(-0.25, 0.4, sun(time).y) }
