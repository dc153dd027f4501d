// Poses each bird from what it's doing, and draws them all.
import gpu
import graphics as g
import math { pi }
import shading { Vec2, abs, direction, mix, sin, smoothstep, vec2 }
import ../life/cliff
import ../life/units { meters }
import ../world { World }
import ./floes { freeboard }
import ./puffin { Puffin }
import ./scene { Scene }

// A bird tips over as it leaves the surface, and rights itself as it arrives, so its two poses are
// blended over this many meters.
const tipping_depth = 2.2

// A bird spreads its wings over this many meters as it leaves the surface or its burrow, and it's
// free of the waves and the ice at the second height.
const spreading_distance = 1.5
const clear_height = 5

pub fn draw(edit pass: g.RenderPass, world: World, scene: Scene) {
  puffins = List.filled_by(world.colony.birds.size, number => pose(world, number, scene))
  pass.draw_quads(
    gpu.Buffer.of(puffins),
    :premultiplied,
    one => one.quad(),
    (pixel, one) => one.color_at(pixel.uv, pixel.position_2d(), scene),
  )
}

// Where a bird is drawn. One that is at the surface rides the waves, or hops up onto the ice.
pub fn drawn_place(world: World, number: Int, scene: Scene) -> Vec2 {
  at = world.colony.place(number)
  standing = footing(world, number)
  hop = sin(standing * pi) * 0.7 + abs(sin(at.x * 2.2)) * 0.15 * standing
  resting = mix(scene.wave(at.x) - 0.36, -freeboard - 1, standing) - hop
  at + vec2(0, resting * smoothstep(tipping_depth, 0, at.y) * smoothstep(-clear_height, 0, at.y))
}

// This runs from 0 for a bird in the water to 1 for one that is standing on a floe.
fn footing(world: World, number: Int) -> F32 {
  spot = world.colony.sea.divers[number].spot
  if spot.depth > 0 { return 0 }
  smoothstep(0, 1, meters((world.colony.sea.ice.nearest_opening(spot.x) - spot.x).abs()))
}

// This runs from 0 to 1 as a parent settles on the ledge beside its chick.
fn perching(world: World, number: Int) -> F32 {
  parent = world.colony.birds[number].parent else return 0
  perch = parent.chick_place - vec2(cliff.perch_offset, 0)
  smoothstep(spreading_distance, 0, (world.colony.place(number) - perch).length())
}

fn pose(world: World, number: Int, scene: Scene) -> Puffin {
  (bird, at) = (world.colony.birds[number], world.colony.place(number))
  (diving, perched) = (smoothstep(0, tipping_depth, at.y), perching(world, number))
  flying = smoothstep(0, -spreading_distance, at.y) * (1 - perched)
  stretch = diving + flying
  side: F32 = if bird.facing < 0 { -1 } else { 1 }
  rocking = vec2(1, scene.wave(at.x + 0.5) - scene.wave(at.x - 0.5)) * side
  waddling = vec2(side, -0.45 + sin(at.x * 4.4) * 0.12)
  forward = rocking
    .mix(waddling, max(footing(world, number), perched))
    .mix(direction(bird.dive.heading), diving)
    .mix(vec2(side, -0.12), flying)
    .normalize_or_zero()
  turning = max(abs(bird.facing), 0.55)
  Puffin {
    at: drawn_place(world, number, scene),
    forward: forward * mix(turning, 1, diving),
    down: forward.perpendicular() * (side * mix(1, turning, diving)),
    stretch,
    flying,
    wingbeat: bird.wingbeat,
    fish: F32(world.shoals.stock.beaks[number]),
  }
}
