// Lines and rings that are drawn over the world to explain it.
import gpu
import graphics as g
import math { tau }
import shading { Quad, Rgba, Vec2, abs, direction, fract, smoothstep, vec2 }
import ./scene { Scene }

// `weight` is in hairlines, which keep their thickness as the camera moves in. A dashed line's
// dashes crawl from `from` toward `to`.
data Line { from: Vec2, to: Vec2, color: Rgba, weight: F32, is_dashed: Bool }

pub type Ink { lines: List<Line> = [] }

pub fn Ink.new() -> Ink { Ink {} }

pub fn Ink.line(
  edit self,
  from: Vec2,
  to: Vec2,
  color: Rgba,
  weight: F32 = 1,
  is_dashed: Bool = false,
) {
  if from != to { @lines.push(Line { from, to, color, weight, is_dashed }) }
}

// Follows `point` as its argument goes from 0 to `share`.
pub fn Ink.curve(edit self, point: fn(F32) -> Vec2, color: Rgba, weight: F32 = 1, share: F32 = 1) {
  for k in 0..36 {
    @line(point(F32(k) / 36 * share), point(F32(k + 1) / 36 * share), color, weight: weight)
  }
}

// Goes clockwise from the top, for `share` of the way around.
pub fn Ink.ring(
  edit self,
  center: Vec2,
  radii: Vec2,
  color: Rgba,
  weight: F32 = 1,
  share: F32 = 1,
) {
  @curve(
    along => center + direction((along - 0.25) * tau) * radii,
    color,
    weight: weight,
    share: share,
  )
}

pub fn Ink.dashed_box(edit self, from: Vec2, to: Vec2, color: Rgba) {
  corners = [from, vec2(to.x, from.y), to, vec2(from.x, to.y)]
  for k in 0..4 {
    @line(corners[k], corners[(k + 1) % 4], color, weight: 1.5, is_dashed: true)
  }
}

pub fn Ink.draw(self, edit pass: g.RenderPass, scene: Scene) {
  pass.draw_quads(
    gpu.Buffer.of(@lines),
    :alpha,
    line => line.quad(scene),
    (pixel, line) => line.color_at(pixel.uv, scene),
  )
}

fn Line.half_width(self, scene: Scene) -> F32 { @weight * scene.view.size.y / 1400 }

fn Line.quad(self, scene: Scene) -> Quad {
  down = (@to - @from).normalize_or_zero().perpendicular() * (@half_width(scene) + scene.pixel)
  Quad { center: (@from + @to) / 2, across: (@to - @from) / 2, down }
}

fn Line.color_at(self, uv: Vec2, scene: Scene) -> Rgba {
  off_center = abs(uv.y * 2 - 1) * (@half_width(scene) + scene.pixel)
  phase = fract(uv.x * (@to - @from).length() / 1.3 - scene.time * 1.5)
  dash: F32 = if @is_dashed { smoothstep(0.36, 0.26, abs(phase - 0.5)) } else { 1 }
  @color.rgb().with_alpha(@color.a * dash * scene.coverage(off_center - @half_width(scene)))
}
