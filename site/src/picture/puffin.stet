// How a puffin looks. It's built from a few shapes, in units of half its length, facing right.
import shading {
  Quad, Rgb, Rgba, Vec2, cos, direction, mix, rgb, sin, smoothstep, transparent, vec2,
}
import ./scene { Scene }
import ./shapes { blend, ellipse, taper }

// The birds are drawn much larger than life. This is in meters.
pub const half_length = 1.55

// A quad reaches this many half lengths from the bird's middle.
const extent = 1.7

const black_back = rgb(0.012, 0.014, 0.022)
const white_front = rgb(0.95, 0.95, 0.92)
const orange = rgb(1, 0.2, 0.02)

// `forward` and `down` are the bird's own axes, and one of them shrinks as it turns or rolls.
// `stretch` runs from 0 for a bird that sits with its head up, to 1 for one that is flying through
// the water or the air. `flying` is the part of that which is for the air.
pub data Puffin {
  at: Vec2,
  forward: Vec2,
  down: Vec2,
  stretch: F32,
  flying: F32,
  wingbeat: F32,
  fish: F32,
}

pub fn Puffin.quad(self) -> Quad {
  Quad {
    center: @at,
    across: @forward * (half_length * extent),
    down: @down * (half_length * extent),
  }
}

// The color is premultiplied. `uv` is a point of the quad, and `place` is that point in the sea.
pub fn Puffin.color_at(self, uv: Vec2, place: Vec2, scene: Scene) -> Rgba {
  at = (uv - 0.5) * (2 * extent)
  head = vec2(0.47, -0.56).mix(vec2(0.68, -0.05), @stretch)
  body = @body(at, head)

  var brush = Brush { softness: scene.pixel / half_length * 0.7 }
  brush.paint(orange, @feet(at))
  brush.paint(@plumage(at, head, body, brush.softness), body)
  brush.paint(@wing_color(at), @wing(at))
  @paint_face(edit brush, at - head)

  brush.color * @light_on(place, scene).opaque()
}

// The part of a floating bird that's below the waterline is seen through the bright surface.
fn Puffin.light_on(self, place: Vec2, scene: Scene) -> Rgb {
  depth = place.y - scene.wave(place.x)
  wet = (scene.light_at(depth) * 0.75 + 0.25) * rgb(0.5, 0.72, 0.76).mix(rgb(1, 1, 1), @stretch)
  (scene.light * 0.8 + 0.2).mix(wet, scene.coverage(-depth))
}

// Lays one shape over another, with smooth edges.
pub data Brush { softness: F32, color: Rgba = transparent }

pub fn Brush.paint(edit self, color: Rgb, outside: F32) {
  @color = @color.mix(color.opaque(), smoothstep(@softness, -@softness, outside))
}

fn Puffin.body(self, at: Vec2, head: Vec2) -> F32 {
  trunk = ellipse(at, vec2(-0.05, 0), vec2(0.72, mix(0.4, 0.33, @stretch)))
  tail = taper(at, vec2(-0.5, -0.04), vec2(-1, mix(-0.32, -0.03, @stretch)), 0.2, 0.03)
  blend(blend(trunk, tail, 0.15), ellipse(at, head, vec2(0.31, 0.29)), 0.26)
}

// A black bird would be lost in dark water, but a diver's back is silvered by the air in its
// feathers.
fn Puffin.plumage(self, at: Vec2, head: Vec2, body: F32, softness: F32) -> Rgb {
  bib = max(ellipse(at, vec2(0.12, 0.24), vec2(0.78, 0.36)), 0.37 - (at - head).length())
  cheek = ellipse(at, head + vec2(0.06, 0.03), vec2(0.22, 0.19))
  silver = smoothstep(-0.11, 0, body) * (@stretch - @flying * 0.7)
  black_back
    .mix(rgb(0.3, 0.45, 0.6), silver * 0.8)
    .mix(white_front, smoothstep(softness, -softness, min(bib, cheek)))
}

// A diver's wings are half folded, and a flier's are spread.
fn Puffin.wing(self, at: Vec2) -> F32 {
  shoulder = vec2(0.16, -0.12)
  (span, sweep) = (mix(0.55, 0.75, @flying), mix(-0.55, -0.35, @flying))
  wrist = shoulder + vec2(-0.25, 0.02).mix(vec2(-0.05, sin(@wingbeat) * span), @stretch)
  tip = wrist + vec2(-0.55, -0.1).mix(vec2(sweep, sin(@wingbeat - 0.7) * span), @stretch)
  min(taper(at, shoulder, wrist, 0.18, 0.16), taper(at, wrist, tip, 0.16, 0.02))
}

fn Puffin.wing_color(self, at: Vec2) -> Rgb {
  edge = smoothstep(-0.1, 0, @wing(at))
  (black_back * 1.8).mix(rgb(0.3, 0.45, 0.6), (0.1 + edge * 0.7) * (@stretch - @flying * 0.7))
}

fn Puffin.feet(self, at: Vec2) -> F32 {
  paddling = vec2(-0.25 + cos(@wingbeat) * 0.16, 0.66)
  taper(
    at,
    vec2(-0.25, 0.3).mix(vec2(-0.55, 0.16), @stretch),
    paddling.mix(vec2(-1.05, 0.2), @stretch),
    0.04,
    0.09,
  )
}

// `at` is measured from the middle of the head. The fish hang crosswise from the beak.
fn Puffin.paint_face(self, edit brush: Brush, at: Vec2) {
  brush.paint(black_back, (at - vec2(0.1, -0.04)).length() - 0.042)
  for k in 0..3 {
    grip = vec2(0.28 + F32(k) * 0.11, 0.14)
    droop = direction(1.8 - F32(k) * 0.38 + @stretch * 0.7 + sin(@wingbeat + F32(k) * 2) * 0.1)
    fish = taper(at, grip, grip + droop * 0.52, 0.068, 0.025)
    if F32(k) < @fish { brush.paint(rgb(1.3, 0.85, 0.2), fish) }
  }

  beak = max(taper(at, vec2(0.24, 0.02), vec2(0.57, 0.07), 0.21, 0.03), 0.25 - at.x)
  brush.paint(rgb(1, 0.65, 0.1).mix(orange, smoothstep(0.26, 0.32, at.x)), beak)
}
