// Poses each bird from what it's doing, and draws them all.
import gpu
import graphics as g
import shading { direction, mix, smoothstep, vec2 }
import ../world { World }
import ./puffin { Puffin }
import ./scene { Scene }

pub fn draw(edit pass: g.RenderPass, world: World, scene: Scene) {
  puffins = List.filled_by(world.colony.birds.size, number => pose(world, number, scene))
  pass.draw_quads(
    gpu.Buffer.of(puffins),
    :premultiplied,
    one => one.quad(),
    (pixel, one) => one.color_at(pixel.uv, pixel.position_2d(), scene),
  )
}

// A bird tips over as it leaves the surface, and rights itself as it arrives, so the two poses are
// blended over the top few meters.
fn pose(world: World, number: Int, scene: Scene) -> Puffin {
  (bird, at) = (world.colony.birds[number], world.colony.place(number))
  stretch = smoothstep(0, 2.2, at.y)
  side: F32 = if bird.facing < 0 { -1 } else { 1 }
  rocking = vec2(1, scene.wave(at.x + 0.5) - scene.wave(at.x - 0.5)) * side
  forward = rocking.mix(direction(bird.dive.heading), stretch).normalize_or_zero()
  turning = max(bird.facing.abs(), 0.35)
  Puffin {
    at: at + vec2(0, (scene.wave(at.x) - 0.22) * (1 - stretch)),
    forward: forward * mix(turning, 1, stretch),
    down: forward.perpendicular() * (side * mix(1, turning, stretch)),
    stretch,
    wingbeat: bird.wingbeat,
    fish: F32(world.shoals.stock.beaks[number]),
  }
}
