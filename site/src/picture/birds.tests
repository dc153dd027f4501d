import shading { Camera2d }

fn scene_of(world: World) -> Scene {
  Scene(world.time(), Camera2d { top_left: Vec2.zero(), size: vec2(100, 100) }, 0.02, world.width)
}

test "a parent flies home beak first, with beating wings and its fish showing" {
  var world = World.under_way(185), raised = 0, lowered = 0
  for _ in 0..20 * 60 {
    world.step()
    for number, bird in world.colony.birds {
      parent = bird.parent else continue
      (at, scene) = (world.colony.place(number), scene_of(world))
      if parent.errand != :flying_home or at.y > -5 or parent.chick_place.x - at.x < 10 { continue }
      puffin = pose(world, number, scene)
      expect puffin.at == at and puffin.forward.x > 0.9

      // These are places in the bird's own quad: under its beak, above its back and below its
      // belly.
      fish = puffin.color_at(vec2(0.735, 0.562), at, scene)
      expect fish.a > 0.9 and fish.r > fish.g > fish.b * 2
      if puffin.color_at(vec2(0.52, 0.29), at, scene).a > 0.9 { raised += 1 }
      if puffin.color_at(vec2(0.52, 0.66), at, scene).a > 0.9 { lowered += 1 }
    }
  }

  expect raised > 50 and lowered > 50
}

test "a bird is never drawn with a jump as it takes off, feeds and lands, even over a floe" {
  var world = World.under_way(104), flaps = 0
  for _ in 0..60 * 60 {
    before = copy world
    world.step()
    for number, bird in world.colony.birds {
      if not bird.is_away() and not before.colony.birds[number].is_away() { continue }
      from = drawn_place(before, number, scene_of(before))
      expect (drawn_place(world, number, scene_of(world)) - from).length() < 1.2
      flaps += 1
    }
  }

  expect flaps > 1000
}
