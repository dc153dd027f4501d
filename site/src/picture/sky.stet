// Everything above the water: the sun, clouds and a far coast, and at night the stars and aurora.
import shading { Rgb, Vec2, abs, exp, floor, fract, noise, rgb, saturate, sin, smoothstep, vec2 }
import ./scene { Scene, cell_random }

// The sky's colors are spread over this many meters.
const sky_height = 20

pub fn color_at(at: Vec2, scene: Scene) -> Rgb {
  night = 1 - smoothstep(0, 0.5, scene.daylight)
  var color = gradient(-at.y / sky_height, scene) + sunshine(at, scene)
  if night > 0 { color += (stars(at, scene) + aurora(at, scene)) * night }
  color = color.mix(cloud_color(at, scene), cloud_cover(at, scene))
  with_coast(color, at, scene)
}

fn gradient(height: F32, scene: Scene) -> Rgb {
  low = rgb(0.02, 0.045, 0.1).mix(rgb(0.62, 0.74, 0.8), scene.daylight)
  high = rgb(0.003, 0.008, 0.035).mix(rgb(0.07, 0.2, 0.42), scene.daylight)
  low
    .mix(rgb(1, 0.46, 0.22), scene.twilight * 0.85)
    .mix(high.mix(rgb(0.06, 0.08, 0.22), scene.twilight * 0.7), 1 - exp(max(height, 0) * -2.6))
}

pub fn sun_place(scene: Scene) -> Vec2 {
  vec2(scene.sea_width * (0.56 + scene.sun.x * 0.3), scene.sun.y * -15 - 2)
}

fn sunshine(at: Vec2, scene: Scene) -> Rgb {
  away = (at - sun_place(scene)).length()
  halo = exp(away * -0.07) * 0.25 + exp(away * -0.35) * 0.7
  color = rgb(1, 0.92, 0.75).mix(rgb(1.1, 0.55, 0.2), scene.twilight)
  color * ((halo + smoothstep(1.8, 1.55, away) * 3) * smoothstep(-0.35, -0.05, scene.sun.y))
}

fn stars(at: Vec2, scene: Scene) -> Rgb {
  grid = at / 1.7
  cell = grid.map(floor)
  place = vec2(cell_random(cell), cell_random(cell, 1)) * 0.6 + 0.2
  brightness = cell_random(cell, 2).powi(9) * (0.75 + sin(scene.time * 2 + place.x * 90) * 0.25)
  rgb(0.8, 0.88, 1) * (brightness * scene.coverage((grid.map(fract) - place).length() * 1.7 - 0.07))
}

// A ribbon with a sharp lower hem, from which rays fade upward.
fn aurora(at: Vec2, scene: Scene) -> Rgb {
  fold = noise(vec2(at.x * 0.035 + scene.time * 0.03, scene.time * 0.07))
  above_hem = -at.y - 5 - fold * 9
  rays = 0.5 + noise(vec2(at.x * 0.7 + fold * 14 + at.y * 0.1, scene.time * 0.5)) * 0.6
  patches = smoothstep(0.2, 0.8, noise(vec2(at.x * 0.02 - scene.time * 0.04, 7)))
  glow = smoothstep(-1.4, 0.6, above_hem) * exp(max(above_hem, 0) * -0.27) * rays * patches
  rgb(0.03, 0.5, 0.22).mix(rgb(0.3, 0.08, 0.5), saturate(above_hem / 9)) * glow
}

fn cloud_cover(at: Vec2, scene: Scene) -> F32 {
  drifted = vec2(at.x * 0.022 - scene.time * 0.008, at.y * 0.26)
  thickness = noise(drifted) * 0.62 + noise(drifted * 2.7) * 0.26 + noise(drifted * 7.3) * 0.12
  smoothstep(0.52, 0.8, thickness) * (0.2 + scene.daylight * 0.35)
}

fn cloud_color(at: Vec2, scene: Scene) -> Rgb {
  (scene.light * 0.8).mix(rgb(1, 0.45, 0.35), scene.twilight * exp(at.y * 0.04))
    * (0.3 + scene.daylight * 0.7)
}

// Two ranges of mountains, which are hazy enough for the birds to stand out against them.
fn with_coast(sky: Rgb, at: Vec2, scene: Scene) -> Rgb {
  if at.y < -11 { return sky }
  haze = gradient(0.04, scene)
  rock = rgb(0.13, 0.19, 0.33) * scene.light * (0.2 + scene.daylight * 0.8)
  (far, near) = (skyline(at.x * 0.05 + 11) * 9.5, skyline(at.x * 0.034 + 3.3) * 10 - 2.4)
  gullies = noise(vec2(at.x * 0.55 + at.y * 0.5, at.y * 0.45))
  snow = smoothstep(0.45, 0.6, gullies * 0.55 + 0.55 - (far + at.y) * 0.17)
  far_color = rock
    .mix(scene.light * (0.3 + scene.daylight * 0.55), snow)
    .mix(haze, 0.3 + exp(at.y * 0.4) * 0.55)
  sky
    .mix(far_color, scene.coverage(-at.y - far))
    .mix(rock.mix(haze, 0.22 + exp(at.y * 0.6) * 0.3), scene.coverage(-at.y - near))
}

fn skyline(x: F32) -> F32 {
  peaks = 1 - abs(noise(vec2(x * 2.3, 4.5)) * 2 - 1)
  noise(vec2(x, 0.5)) * (0.55 + peaks * 0.4) + noise(vec2(x * 11, 9.5)) * 0.06
}
