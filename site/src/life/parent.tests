import shading { vec2 }
import ../rules/burrow { chick_that_has }

pub fn with_chick(parent: Parent, burrow: Burrow) -> Parent { Parent { ..parent, burrow } }

test "a parent decides at the end of its third second afloat, by its beak and its chick" {
  (fish, had, belly, is_copying, errand) = each(
    (1, 0, 0, false, Errand.flying_home),
    (2, 8, 3, true, Errand.flying_home),
    (3, 4, 4, false, Errand.fishing),
    (3, 9, 1, false, Errand.fishing),
    (0, 5, 0, false, Errand.scouting),
    (0, 5, 0, true, Errand.fishing),
    (0, 5, 1, false, Errand.fishing),
  )
  var parent = with_chick(Parent(vec2(50, -6)), chick_that_has(had, belly))
  parent.come_up()
  for _ in 0..180 {
    expect parent.errand == :deciding
    parent.start_tick(fish, is_copying)
  }

  expect parent.errand == errand
}
