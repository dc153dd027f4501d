// Shows what the birds have in mind: who is copying whom, where each means to dive, and how much
// air it has.
import shading { Rgb, rgb, saturate, smoothstep, vec2, white }
import ../life/plan { Source }
import ../rules/diver { air_to_return, full_lungs }
import ../viewer/stage { Stage }
import ../world { World }
import ./birds { drawn_place }
import ./ink { Ink }
import ./scene { Scene }

// style.css has the same colors, for the key.
table color_of(source: Source) -> Rgb {
  :probe       => rgb(0.55, 0.35, 1)
  :own_catch   => rgb(0.15, 0.9, 0.5)
  :neighbor(_) => rgb(1, 0.62, 0.08)
}

const spare_color = rgb(0.45, 0.9, 1)
const reserve_color = rgb(1, 0.25, 0.2)

pub fn sketch(edit ink: Ink, stage: Stage, scene: Scene) {
  for number in 0..stage.world.colony.birds.size {
    sketch_glance(edit ink, stage.world, number, scene)
    if stage.shows_plans or stage.followed == number {
      sketch_plan(edit ink, stage.world, number, scene)
      sketch_air(edit ink, stage.world, number, scene)
    }
  }
}

// When a bird copies a neighbor, an arc leaps from the neighbor's beak to its own, and then fades.
fn sketch_glance(edit ink: Ink, world: World, number: Int, scene: Scene) {
  bird = world.colony.birds[number]
  :neighbor(teacher) = bird.plan.source else return
  (from, to) = (drawn_place(world, teacher, scene), drawn_place(world, number, scene))
  if bird.plan_age > 2.2 or max(from.y, to.y) > 1 { return }
  if bird.is_away() or world.colony.birds[teacher].is_away() { return }

  height = 2 + (to - from).length() * 0.16
  ink.curve(
    along => from.mix(to, along) - vec2(0, 1.6 + along * (1 - along) * 4 * height),
    color_of(bird.plan.source).with_alpha(smoothstep(2.2, 1.2, bird.plan_age)),
    weight: 1.6,
    share: saturate(bird.plan_age / 0.6),
  )
}

// A plan is shown from when it's made until the bird starts to chase or turns back.
fn sketch_plan(edit ink: Ink, world: World, number: Int, scene: Scene) {
  (plan, diver) = (world.colony.birds[number].plan, world.colony.sea.divers[number])
  if diver.is_under() and diver.effort != :descending { return }
  color = color_of(plan.source)
  ink.line(drawn_place(world, number, scene), plan.place, color.with_alpha(0.6), is_dashed: true)
  ink.ring(plan.place, vec2(0.7, 0.7), color.opaque(), weight: 1.5)
}

// A whole ring is a whole breath, and its red part is what the bird needs to come back.
fn sketch_air(edit ink: Ink, world: World, number: Int, scene: Scene) {
  diver = world.colony.sea.divers[number]
  (center, radii) = (drawn_place(world, number, scene), vec2(2.5, 2.5))
  reserve = if diver.is_under() { air_to_return(diver.spot, world.colony.sea.ice) } else { 0 }
  ink.ring(center, radii, white.with_alpha(0.1), weight: 1.6)
  ink.ring(
    center,
    radii,
    spare_color.opaque(),
    weight: 1.6,
    share: F32(diver.air) / F32(full_lungs),
  )
  ink.ring(
    center,
    radii,
    reserve_color.opaque(),
    weight: 2.2,
    share: F32(reserve) / F32(full_lungs),
  )
}
