// The light and the waves at one moment, which every shader is given.
import shading { Camera2d, Rgb, Vec2, exp, fract, rgb, sin, smoothstep, vec2 }
import ../life/day

// `pixel` is the size of one pixel in meters. `daylight` and `twilight` run from 0 to 1. At night,
// `light` is the moon's.
pub data Scene {
  time: F32,
  view: Camera2d,
  pixel: F32,
  sea_width: F32,
  sun: Vec2,
  daylight: F32,
  twilight: F32,
  light: Rgb,
}

pub fn Scene.new(time: F32, view: Camera2d, pixel: F32, sea_width: F32) -> Scene {
  (sun, daylight) = (day.sun(time), day.daylight(time))
  twilight = smoothstep(0.62, 0.12, sun.y) * smoothstep(-0.3, 0, sun.y)
  light =
    rgb(0.2, 0.3, 0.5).mix(rgb(1, 1, 0.97), daylight).mix(rgb(1.1, 0.74, 0.55), twilight * 0.7)
  Scene { time, view, pixel, sea_width, sun, daylight, twilight, light }
}

// Where the surface is. The waves are only drawn, and the rules know a flat sea.
pub fn Scene.wave(self, x: F32) -> F32 {
  sin(x * 0.21 - @time * 0.9) * 0.2
    + sin(x * 0.53 + @time * 1.3) * 0.1
    + sin(x * 1.31 - @time * 2.1) * 0.035
}

// How much of a pixel a shape covers, given how far outside its edge the pixel is, in meters.
pub fn Scene.coverage(self, outside: F32) -> F32 {
  smoothstep(@pixel * 0.7, @pixel * -0.7, outside)
}

// The light that falls on a thing at this depth. Red goes first, but a little of every color is
// left, so that the deepest birds and fish can still be seen.
pub fn Scene.light_at(self, depth: F32) -> Rgb {
  below = max(depth, 0)
  left = rgb(exp(below * -0.04), exp(below * -0.02), exp(below * -0.016))
  @light * left * 0.85 + rgb(0.13, 0.17, 0.2)
}

// A random number from 0 to 1 for one cell of a grid.
pub fn cell_random(cell: Vec2, salt: F32 = 0) -> F32 {
  mixed = fract(sin(cell.dot(vec2(1.27, 3.11)) + salt) * 437.585)
  fract(mixed * 97.31 + cell.x * 0.173)
}
