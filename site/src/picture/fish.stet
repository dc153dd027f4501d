// Sand eels: slim, dark above and bright below, with a flank that flashes as they turn.
import gpu
import graphics as g
import shading { Quad, Rgba, abs, rgb, saturate, sign, sin, smoothstep, vec2 }
import ../life/school { Fish }
import ./scene { Scene }

pub fn draw(edit pass: g.RenderPass, fish: [Fish], scene: Scene) {
  pass.draw_quads(gpu.Buffer.of(fish), :alpha, quad, (pixel, one) => color_at(pixel, one, scene))
}

// A slow fish is one that is swimming toward or away from the viewer, so it looks shorter.
fn quad(fish: Fish) -> Quad {
  forward = (fish.velocity * vec2(1, 0.6) + vec2(0.001, 0)).normalize_or_zero()
  size = fish.growth * (0.72 + sin(fish.lap) * 0.14)
  foreshortening = 0.4 + saturate(fish.velocity.length() / 2) * 0.6
  Quad {
    center: fish.at,
    across: forward * (size * foreshortening),
    down: forward.perpendicular() * (size * 0.3 * sign(forward.x)),
  }
}

fn color_at(pixel: g.Fragment, fish: Fish, scene: Scene) -> Rgba {
  along = pixel.uv.x
  wriggle = sin(scene.time * 13 + fish.level * 90 + along * 5) * (1 - along) * 0.3
  across = pixel.uv.y * 2 - 1 + wriggle
  half_width = max(0.6 - (along - 0.6).powi(2) * 3.7, (0.22 - along) * 2.4)

  // Fish on the far side of the school are dimmer.
  nearness = 0.65 + sin(fish.lap) * 0.35
  flash = saturate(sin(fish.lap * 2 + fish.level * 2 + scene.time * 0.8)).powi(14) + fish.fright
  scales = rgb(0.3, 0.2, 0.05).mix(rgb(2, 1, 0.26), smoothstep(-0.5, 0.3, across))
  lit = scales * (scene.light_at(fish.at.y) + 0.08) * (nearness + flash * 0.9)
  lit.with_alpha(scene.coverage((abs(across) - half_width) * 0.22))
}
