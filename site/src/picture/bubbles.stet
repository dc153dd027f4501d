// Draws the curtain: a silver thread for each dive, the bubbles that come loose from it, and a
// golden glint wherever a fish was caught.
import gpu
import graphics as g
import shading { Quad, Rgb, Rgba, Vec2, abs, exp, mix, rgb, saturate, sin, smoothstep, vec2 }
import ../life/curtain { Curtain, Mark, Strand, lasting_seconds, splash_seconds, ticks_per_strand }
import ../life/units { tick_seconds }
import ./scene { Scene, cell_random }

pub fn draw(edit pass: g.RenderPass, curtain: Curtain, scene: Scene) {
  strands = gpu.Buffer.of(curtain.strands)
  pass.draw_quads(
    strands,
    :add,
    strand => thread_quad(strand, scene),
    (pixel, strand) => thread_color(pixel, strand, scene),
  )

  // Each strand sheds one bubble that stays close, and one that is larger and floats away.
  for looseness in [F32(0.12), 1] {
    pass.draw_quads(
      strands,
      :add,
      strand => Quad.square(bead_of(strand, looseness, scene).at, bead_reach(scene)),
      (pixel, strand) => bead_of(strand, looseness, scene).color_at(pixel.uv, scene),
    )
  }

  pass.draw_quads(
    gpu.Buffer.of(curtain.catches),
    :add,
    mark => Quad.square(drifted(mark.at, scene.time - mark.born), glint_radius(mark, scene)),
    (pixel, mark) => glint_color(pixel.uv * 2 - 1, mark, scene),
  )
  pass.draw_quads(
    gpu.Buffer.of(curtain.splashes),
    :alpha,
    mark => Quad.square(vec2(mark.at.x, 0), 3),
    (pixel, mark) => splash_color(pixel.position_2d(), mark, scene),
  )
}

// The tracks rise far more slowly than real bubbles would, so that they hang long enough to read.
fn drifted(at: Vec2, age: F32) -> Vec2 {
  sway =
    sin(at.y * 0.23 + at.x * 0.05 + age * 0.12) + sin(at.y * 0.6 - at.x * 0.2 - age * 0.2) * 0.35
  at + vec2(sway * 0.016, -0.025) * age
}

// A trace is bright for a moment, and then fades slowly.
fn strength(age: F32) -> F32 {
  exp(age * -0.7) * 0.65 + saturate(1 - age / lasting_seconds).powi(2) * 0.35
}

// Silver by day, and at night the blue of the plankton that the birds have stirred.
fn silver(at: Vec2, scene: Scene) -> Rgb {
  shimmer = 0.8 + sin(at.y * 0.35 + at.x * 0.12 + scene.time * 1.3) * 0.25
  rgb(0.2, 0.62, 0.9).mix(rgb(0.72, 0.86, 1), scene.daylight)
    * (shimmer * mix(1, 0.6, saturate(at.y / 60)) * smoothstep(0.3, 2, at.y))
}

fn thread_radius(scene: Scene) -> F32 { 0.06 + scene.pixel * 0.9 }

// The quads have square ends, since round ones would overlap and make bright spots.
fn thread_quad(strand: Strand, scene: Scene) -> Quad {
  age = scene.time - strand.born
  (from, to) =
    (drifted(strand.from, age + ticks_per_strand * tick_seconds), drifted(strand.to, age))
  down = (to - from).normalize_or_zero().perpendicular() * thread_radius(scene)
  Quad { center: (from + to) / 2, across: (to - from) / 2, down }
}

fn thread_color(pixel: g.Fragment, strand: Strand, scene: Scene) -> Rgba {
  profile = smoothstep(1, 0, abs(pixel.uv.y * 2 - 1))
  age = scene.time - strand.born

  // A faint silver looks gray, so a thread takes on the sea's blue as it fades.
  tint = rgb(1, 1, 1).mix(rgb(0.5, 0.95, 1.35), smoothstep(0, 30, age))
  (silver(strand.to, scene) * tint).with_alpha(profile * strength(age) * 0.6)
}

data Bead { at: Vec2, radius: F32, strength: F32 }

fn bead_of(strand: Strand, looseness: F32, scene: Scene) -> Bead {
  age = scene.time - strand.born
  (size, side) = (cell_random(strand.to, looseness), cell_random(strand.from, looseness + 2))
  scatter = (side - 0.5) * (1 - exp(age * -2)) * (0.5 + looseness * strand.effort * 0.5)
  wobble = sin(age * 3 + side * 40) * 0.1 * looseness
  rise = age * looseness * looseness * (0.25 + size * 0.9)
  at = drifted(strand.from.mix(strand.to, side), age) + vec2(scatter + wobble, -rise)
  twinkle = 0.7 + sin(scene.time * 2 + side * 300) * 0.3
  Bead {
    at,
    radius: 0.04 + size.powi(4) * mix(0.1, 0.2, looseness),
    strength: strength(age * (1 + looseness * looseness * 5)) * twinkle * (0.4 + size),
  }
}

fn bead_reach(scene: Scene) -> F32 { 0.26 + scene.pixel }

// Seen from close by, a bubble is a bright rim around a clear middle. It's centered on its quad and
// not on `at`, since a GPU may round the random numbers differently when it places the quad.
fn Bead.color_at(self, uv: Vec2, scene: Scene) -> Rgba {
  outside = (uv * 2 - 1).length() * bead_reach(scene) - @radius
  rim = scene.coverage(outside) - scene.coverage(outside + 0.07) * 0.7
  silver(@at, scene).with_alpha(rim * @strength * 1.5)
}

fn glint_radius(mark: Mark, scene: Scene) -> F32 { 0.9 + exp((mark.born - scene.time) * 2.5) * 2.4 }

// A four-pointed star. `offset` runs from -1 to 1 across its quad.
fn glint_color(offset: Vec2, mark: Mark, scene: Scene) -> Rgba {
  twinkle = 0.75 + sin(scene.time * 2.3 + mark.at.x * 50) * 0.25
  rays = exp(abs(offset.x * offset.y) * -45) * saturate(1 - offset.length()).powi(2)
  core = exp(offset.length() * -7)
  rgb(2.6, 1.3, 0.35)
    .with_alpha(saturate((rays + core) * strength(scene.time - mark.born) * twinkle))
}

// A crown of drops that are thrown up and fall back, over a patch of foam that spreads.
fn splash_color(at: Vec2, mark: Mark, scene: Scene) -> Rgba {
  age = scene.time - mark.born
  offset = at - vec2(mark.at.x, scene.wave(at.x))
  var drops: F32 = 0
  for k in 0..7 {
    speed = 3.2 + cell_random(mark.at, F32(k)) * 2.6
    drop = vec2((F32(k) - 3) * 0.65 * age, (age * 6 - speed) * age)
    drops += scene.coverage((offset - drop).length() - 0.16) * smoothstep(0.1, -0.1, drop.y)
  }

  foam = smoothstep(1, 0.3, (offset / vec2(0.8 + age * 1.4, 0.3)).length())
  (scene.light * 0.8 + 0.2).with_alpha(saturate(drops + foam) * saturate(1 - age / splash_seconds))
}
