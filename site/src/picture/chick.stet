// How a chick looks. It faces left, toward the ledge where its parent lands.
import shading { Quad, Rgba, Vec2, direction, mix, noise, rgb, sin, smoothstep, vec2 }
import ../life/parent { Parent }
import ../life/units { tick_seconds }
import ../rules/burrow { full_grown }
import ./puffin { Brush }
import ./scene { Scene }
import ./shapes { blend, ellipse, taper }

// A burrow's floor is this many meters below its middle.
pub const floor_depth = 1.3

// A fledgling flies off over the sea, and is lost in the distance after this many seconds.
const leaving_seconds = 7

// `size` is its height in meters as it sits. `begging` and `flying` are each 0 or 1.
pub data Chick { at: Vec2, size: F32, begging: F32, flying: F32 }

const newborn_size = 1.7
const fledgling_size = 3.1

pub fn Chick.in_burrow(parent: Parent) -> Chick {
  Chick {
    at: parent.chick_place,
    size: mix(newborn_size, fledgling_size, F32(parent.burrow.growth) / F32(full_grown)),
    begging: if parent.burrow.is_hungry() { 1 } else { 0 },
    flying: 0,
  }
}

pub fn Chick.flying_off(parent: Parent) -> Chick? {
  seconds = F32(try parent.since_fledging) * tick_seconds
  if seconds >= leaving_seconds { return none }
  Chick {
    at: parent.chick_place + vec2(-7 * seconds, sin(seconds * 0.8) * 1.5 - seconds * 0.6),
    size: fledgling_size * smoothstep(leaving_seconds, 2, seconds),
    begging: 0,
    flying: 1,
  }
}

pub fn Chick.quad(self) -> Quad { Quad.square(@at, 3.4) }

// The color is premultiplied. The chick is built in units of its size, up from its feet.
pub fn Chick.color_at(self, place: Vec2, scene: Scene) -> Rgba {
  var brush = Brush { softness: scene.pixel * 0.7 }
  offset = place - @at
  hole = max(ellipse(offset, vec2(0, 0.1), vec2(2, 2.3)), offset.y - floor_depth)
  if @flying == 0 { brush.paint(rgb(0.012, 0.008, 0.007), hole) }

  size = max(@size, 0.01)
  brush.softness /= size
  @paint_bird(edit brush, (offset - vec2(0, floor_depth)) / size, scene.time + @at.x)
  brush.color * (scene.light * 0.75 + 0.25).opaque()
}

// A hungry chick stretches up, gapes and flutters. A fed one sits still, with its beak shut.
fn Chick.paint_bird(self, edit brush: Brush, at: Vec2, time: F32) {
  reach = @begging * (0.75 + sin(time * 9) * 0.25)
  head = vec2(-0.12, -0.76 - reach * 0.22).mix(vec2(-0.5, -0.5), @flying)
  trunk = ellipse(at, vec2(0.03, -0.34), vec2(0.4, 0.36).mix(vec2(0.52, 0.25), @flying))
  fluff = (noise(at * 16) - 0.5) * 0.06 * (1 - @flying)
  bib = smoothstep(0.05, -0.1, ellipse(at, vec2(-0.14, -0.22), vec2(0.27, 0.24)))
  down = rgb(0.5, 0.48, 0.47).mix(rgb(0.2, 0.2, 0.23), @flying).mix(rgb(0.95, 0.94, 0.9), bib)
  brush.paint(down, blend(trunk, (at - head).length() - 0.23, 0.2) + fluff)

  (shoulder, flutter) = (vec2(0.1, -0.44), max(@begging * 0.5, @flying))
  wing = direction(mix(0.9, 0, flutter) + sin(time * 26) * flutter * 1.3) * mix(0.3, 0.62, @flying)
  brush.paint(down * 0.55, taper(at, shoulder, shoulder + wing, 0.13, 0.05))
  brush.paint(rgb(0.01, 0.01, 0.01), (at - head - vec2(-0.04, -0.04)).length() - 0.045)

  aim = 3.1 + @begging * 0.75
  gape = head + direction(aim) * 0.17
  beak = rgb(0.1, 0.09, 0.09).mix(rgb(1.3, 0.3, 0.03), @begging)
  for side in [F32(-1), 1] {
    tip = gape + direction(aim + side * reach * 0.6) * mix(0.22, 0.42, @begging)
    brush.paint(beak, taper(at, gape, tip, mix(0.08, 0.11, @begging), 0.03))
  }
}
