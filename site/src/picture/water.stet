// The sea itself, which falls away from a bright surface into darkness.
import shading { Rgb, Vec2, abs, exp, floor, fract, noise, rgb, sin, smoothstep, vec2 }
import ./scene { Scene, cell_random }
import ./sky

// The sky and the water, with the surface between them.
pub fn backdrop(at: Vec2, scene: Scene) -> Rgb {
  depth = at.y - scene.wave(at.x)
  wetness = scene.coverage(-depth)
  var color = scene.light * (exp(-abs(depth) * 7) * 0.35)
  if wetness < 1 { color += sky.color_at(at, scene) * (1 - wetness) }
  if wetness > 0 {
    color += color_at(vec2(at.x, max(depth, 0)), scene) * wetness
  }

  color
}

fn color_at(at: Vec2, scene: Scene) -> Rgb {
  shallows = rgb(0.012 * exp(at.y * -0.12), 0.15 * exp(at.y * -0.075), 0.21 * exp(at.y * -0.047))
  sunlit = shallows * (0.62 + sunbeams(at, scene)) + rgb(0.08, 0.3, 0.3) * ripples(at, scene)
  sunlit * scene.light * (0.45 + scene.daylight * 0.55)
    + rgb(0.0004, 0.001, 0.0035)
    + marine_snow(at, scene)
}

// The beams fan out from a point high above the sun.
fn sunbeams(at: Vec2, scene: Scene) -> F32 {
  from_sun = at.x - sky.sun_place(scene).x
  slant = from_sun / (at.y + 170)
  broad = noise(vec2(slant * 17, scene.time * 0.13))
  fine = noise(vec2(slant * 62, scene.time * 0.35 + 5))
  broad * (0.35 + fine * 0.65) * (0.5 + exp(-abs(from_sun) * 0.02)) * (0.35 + scene.daylight * 0.65)
}

// The underside of the waves, seen at a glancing angle.
fn ripples(at: Vec2, scene: Scene) -> F32 {
  if at.y > 9 { return 0 }
  flattened = vec2(at.x * 0.3, at.y * 1.7)
  drift = vec2(scene.time * 0.35, scene.time * 0.2)
  net = (1 - abs(noise(flattened + drift) - noise(flattened * 1.4 - drift))).powi(7)
  (0.3 + net * 0.7) * exp(at.y * -0.62) * smoothstep(9, 5, at.y)
}

// Specks that sink slowly, and twinkle at night.
fn marine_snow(at: Vec2, scene: Scene) -> Rgb {
  grid = (at + vec2(sin(at.y * 0.13 + scene.time * 0.2), scene.time * -0.25)) / 3
  cell = grid.map(floor)
  place = vec2(cell_random(cell), cell_random(cell, 1)) * 0.7 + 0.15
  size = cell_random(cell, 2).powi(3)
  twinkle = max(sin(scene.time * 0.7 + place.x * 200), 0).powi(8) * (1 - scene.daylight)
  (scene.light_at(at.y) * 0.05 + rgb(0.02, 0.3, 0.35) * twinkle)
    * (size * scene.coverage((grid.map(fract) - place).length() * 3 - 0.09))
}
