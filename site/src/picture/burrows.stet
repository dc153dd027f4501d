// Draws the cliff, its burrows and their chicks.
import gpu
import graphics as g
import shading { Quad, Rgba, Vec2, abs, mix, modulo, noise, rgb, smoothstep, vec2 }
import ../life/cliff { lowest_row, spacing }
import ../life/parent { Parent }
import ./chick { Chick, floor_depth }
import ./scene { Scene }
import ./shapes { blend }

// The cliff's face leans back by this much for each meter that it rises.
const lean = 0.3

// `foot` is where the face meets the sea. To the right, the cliff goes on out of sight.
data Headland { foot: F32, top: F32 }

pub fn draw(edit pass: g.RenderPass, parents: [Parent], scene: Scene) {
  places = parents.map(parent => parent.chick_place)
  headland = Headland {
    foot: places.map(at => at.x + at.y * lean - 7).min_by(x => x) else return,
    top: places.map(at => at.y - 3.8).min_by(y => y) else return,
  }

  pass.draw_quads(
    gpu.Buffer.of([headland]),
    :alpha,
    land => land.quad(scene),
    (pixel, land) => land.color_at(pixel.position_2d(), scene),
  )
  pass.draw_quads(
    gpu.Buffer.of(parents.map(Chick.in_burrow) + parents.filter_map(Chick.flying_off)),
    :premultiplied,
    one => one.quad(),
    (pixel, one) => one.color_at(pixel.position_2d(), scene),
  )
}

fn Headland.quad(self, scene: Scene) -> Quad {
  from = vec2(@foot - 2, @top - 2)
  to = vec2(max(scene.view.top_left.x + scene.view.size.x, @foot), 1)
  Quad.rectangle((from + to) / 2, to - from, 0)
}

// The rock is pale enough for a black bird to show against it, and it ends at the waterline.
fn Headland.color_at(self, at: Vec2, scene: Scene) -> Rgba {
  beyond_face = @foot - at.y * lean - at.x + (noise(vec2(at.y * 0.55, 3.5)) - 0.5) * 2.2
  above_top = @top - at.y + (noise(vec2(at.x * 0.16, 8.5)) - 0.6) * 1.5
  outside = -blend(-beyond_face, -above_top, 4)

  columns = noise(vec2(at.x * 0.5 + at.y * 0.12, at.y * 0.13))
  grain = noise(vec2(at.x * 1.5, at.y * 1.1))
  cracks = (1 - abs(columns * 2 - 1)).powi(12)
  rock = rgb(0.17, 0.14, 0.14).mix(rgb(0.36, 0.3, 0.26), columns * 0.7 + grain * 0.3)
    * ((1 - cracks * 0.3) * mix(1.35, 1, smoothstep(0, -3, beyond_face)))

  // Turf grows on the top, and in patches along the ledge under each row of burrows.
  below_ledge = modulo(at.y + lowest_row - floor_depth, spacing.y)
  tufts = noise(vec2(at.x * 0.22, at.y * 0.1)) * 0.9 + grain * 0.35 - 0.15
  on_ledge = scene.coverage(below_ledge - tufts) * smoothstep(-2.5, -3.5, at.y)
  on_top = scene.coverage(-above_top - 0.7 - grain * 0.8)
  color = rock.mix(rgb(0.1, 0.17, 0.06) * (0.7 + grain * 0.6), max(on_ledge, on_top))

  (color * (scene.light * 0.85 + 0.08)).with_alpha(
    scene.coverage(outside) * scene.coverage(at.y - scene.wave(at.x))
  )
}
