import shading { vec2 }
import ../life/school { center_to }

type Depth = Int where 0 <= it <= 20
type Along = Int where 0 <= it <= 104

fn is_on_ice(place: Vec2, world: World) -> Bool {
  x = across_at(place.x)
  place.y < 3.4 and world.colony.sea.ice.floes.any(floe => floe.left < x < floe.right)
}

test "at any depth, a press on a fish picks up its school, unless it's on a floe" (
  seed: u32,
  places: [(Along, Depth); 2],
  floe: Along,
) {
  set_time_limit(120s)
  var world = World(104, seed: seed)
  _ = world.pack.freeze(floe * 100, 2400)
  for school, (x, depth) in places {
    world.move_school(school, center_to(vec2(F32(x), F32(depth))), is_paused: false)
  }

  for _ in 0..5 * 60 { world.step() }

  for number, school in world.shoals.schools {
    for i, fish in school.fish {
      if not world.shoals.stock.is_swimming(number * school.fish.size + i) { continue }
      grip = grip_at(fish.at, world)
      if is_on_ice(fish.at, world) {
        expect grip is some(:floe(..)) | some(:edge(..))
      } else {
        expect grip is some(:school(held, _)) and held == number
      }

      // However near the fish come, the top 3 meters belong to the ice.
      expect grip_at(vec2(fish.at.x, 2.9), world) == grip_at(vec2(fish.at.x, 0), world)
    }
  }
}
