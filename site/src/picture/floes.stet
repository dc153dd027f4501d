// Draws the ice, and the shadow that it casts into the water.
import gpu
import graphics as g
import shading { Quad, Rgb, Rgba, Vec2, abs, exp, mix, noise, rgb, smoothstep, vec2, white }
import ../life/units { meters }
import ../rules/ice { Floe, Ice, draft }
import ./scene { Scene }

// How high the top of a floe stands out of the water, in meters.
pub const freeboard = 1.2

const keel = F32(draft) / 100

// A floe in meters.
pub data Span { middle: F32, half_width: F32 }

pub fn span_of(floe: Floe) -> Span {
  Span { middle: meters(floe.left + floe.right) / 2, half_width: meters(floe.width()) / 2 }
}

pub fn draw_shadows(edit pass: g.RenderPass, ice: Ice, scene: Scene) {
  pass.draw_quads(
    gpu.Buffer.of(ice.floes.map(span_of)),
    :multiply,
    span => Quad.rectangle(vec2(span.middle, 35), vec2(span.half_width * 2 + 28, 70), 0),
    (pixel, span) => shadow(pixel.position_2d(), span, scene).opaque(),
  )
}

// The shadow blurs and fades with depth, as light scatters in from the sides.
fn shadow(at: Vec2, span: Span, scene: Scene) -> Rgb {
  blur = 0.6 + at.y * 0.19
  inside = smoothstep(blur, -blur, abs(at.x - span.middle) - span.half_width)
  white.mix(rgb(0.2, 0.27, 0.42), inside * smoothstep(70, 5, at.y) * (0.6 + scene.daylight * 0.4))
}

pub fn draw(edit pass: g.RenderPass, ice: Ice, scene: Scene) {
  pass.draw_quads(
    gpu.Buffer.of(ice.floes.map(span_of)),
    :alpha,
    span => Quad.rectangle(vec2(span.middle, 0.5), vec2(span.half_width * 2 + 2, 12), 0),
    (pixel, span) => color_at(pixel.position_2d(), span, scene),
  )
}

// The texture is measured from the floe's middle, so that it slides with the floe.
fn color_at(at: Vec2, span: Span, scene: Scene) -> Rgba {
  on_floe = vec2(at.x - span.middle, at.y)
  from_end = span.half_width - abs(on_floe.x)
  top = -freeboard - hummocks(on_floe.x) * smoothstep(0.5, 5, from_end)
  bottom = keel - 0.25 - ridges(on_floe.x * 0.33 + 40) * 1.1 - exp(-max(from_end, 0)) * 1.1
  end = noise(vec2(at.y * 1.4, on_floe.x * 0.1)) * 0.45 - from_end
  outside = max(end, max(top - at.y, at.y - bottom))

  depth = at.y - scene.wave(at.x)
  color = snow(on_floe, top).mix(submerged(on_floe, -outside), scene.coverage(-depth))
  (color * (scene.light * 0.82 + rgb(0.1, 0.14, 0.18))).with_alpha(scene.coverage(outside))
}

fn ridges(x: F32) -> F32 {
  abs(noise(vec2(x, 0.5)) * 2 - 1) * 0.7 + noise(vec2(x * 3.1, 7.5)) * 0.3
}

fn hummocks(x: F32) -> F32 { max(ridges(x * 0.2 + 9) - 0.3, 0) * 2.6 }

// The hummocks stand behind a flat shelf, whose broken front is blue.
fn snow(on_floe: Vec2, top: F32) -> Rgb {
  slope = hummocks(on_floe.x + 0.3) - hummocks(on_floe.x - 0.3)
  drifts = rgb(0.62, 0.74, 0.92)
    .mix(white, smoothstep(-0.25, 0.1, slope) * smoothstep(1.6, 0, on_floe.y - top))
  streaks = noise(vec2(on_floe.x * 1.8, on_floe.y * 0.5))
  front = white.mix(
    rgb(0.42, 0.7, 0.86),
    smoothstep(-0.85, -0.3, on_floe.y + streaks * 0.4 - 0.2) * (0.5 + streaks * 0.5),
  )
  drifts.mix(front, smoothstep(-freeboard - 0.06, -freeboard + 0.06, on_floe.y))
}

// Ice glows turquoise under water, most of all at its edges.
fn submerged(on_floe: Vec2, inside: F32) -> Rgb {
  facets = noise(vec2(on_floe.x * 0.7 + on_floe.y * 0.5, on_floe.y * 0.6))
  cracks = (1 - abs(facets * 2 - 1)).powi(14)
  rgb(0.22, 0.62, 0.74).mix(rgb(0.04, 0.26, 0.44), on_floe.y / keel) * mix(0.8, 1.15, facets)
    + rgb(0.2, 0.4, 0.42) * (exp(-max(inside, 0) * 5) + cracks * 0.3)
}
