// Tests of how the chicks and their parents fare, with and without the viewer's meddling.
import shading { vec2 }
import ../life/school { center_to }
import ../rules/ice { ice_from }
import ./stage { Stage, laptop_stage, placed_floes, press_key, swipe, tick, world_in }

fn Stage.fledged(self) -> Int { @world.colony.parents().sum(parent => parent.burrow.fledged) }

fn Stage.hungry(self) -> Int {
  @world.colony.parents().count(parent => parent.burrow.is_hungry())
}

test "left alone for 8 minutes, a laptop's sea fledges at least 12 chicks" {
  set_time_limit(120s)
  var stage = laptop_stage()
  stage.advance(480.0)
  expect stage.fledged() >= 12
}

test "with the schools at the bottom the chicks go hungry, and they're fed when the fish come up" {
  set_time_limit(120s)
  var stage = laptop_stage(), most_hungry = 0, scouts = Set<Int>()
  press_key(edit stage, :fish_down, times: 12)
  for _ in 0..180 {
    stage.advance(1.0)
    most_hungry = max(most_hungry, stage.hungry())
    for number, bird in stage.world.colony.birds {
      if bird.parent?.errand == :scouting { scouts.add(number) }
    }
  }

  expect most_hungry >= 8 and scouts.size >= 8
  stage.advance(300.0)
  expect stage.fledged() <= 3

  press_key(edit stage, :fish_up, times: 8)
  var fewest_hungry = 10
  for _ in 0..180 {
    stage.advance(1.0)
    fewest_hungry = min(fewest_hungry, stage.hungry())
  }

  expect fewest_hungry < 5
}

test "a floe that's frozen in a pause doesn't wait for a parent, which lands at its nearer end" {
  set_time_limit(120s)
  var stage = laptop_stage()
  press_key(edit stage, :melt_or_bring_back)
  world_in(edit stage).move_school(0, center_to(vec2(55, 20)), is_paused: false)
  ice = ice_from(4000, 8000)
  for _ in 0..480 * 60 {
    tick(edit stage)
    if not stage.world.colony.sea.divers.all(diver => diver.is_safe(ice)) { continue }
    number = stage.world.colony.birds.find_where(
      bird => bird.parent?.errand == :flying_back and 50 < bird.plan.place.x < 60
    ) else continue

    press_key(edit stage, :pause)
    swipe(edit stage, vec2(40, 0), vec2(80, 0))
    stage.advance(0.05)
    expect placed_floes(stage) == [(40, 80)] and stage.world.colony.sea.divers[number].is_flying()

    press_key(edit stage, :pause)
    while stage.world.colony.sea.divers[number].is_flying() { world_in(edit stage).step() }
    expect stage.world.colony.place(number) == vec2(40, 0)
    return
  }

  panic("no parent flew back to that school")
}

test "Hurry makes the chicks digest four times as fast, and Pause stops them and their parents" {
  var stage = laptop_stage()
  before = stage.world.colony.parents()
  fed = before.find_where(parent => parent.burrow.belly() >= 2) else panic("some have had a meal")
  press_key(edit stage, :hurry)
  stage.advance(1.0)
  expect stage.world.colony.parents()[fed].burrow.growth == before[fed].burrow.growth + 240

  while not stage.world.colony.sea.divers.any(diver => diver.is_flying()) { stage.advance(0.1) }
  (parents, divers) = (stage.world.colony.parents(), copy stage.world.colony.sea.divers)
  press_key(edit stage, :pause)
  stage.advance(5.0)
  expect stage.world.colony.parents() == parents and stage.world.colony.sea.divers == divers
}

test "turning a phone starts a sea with new chicks" {
  var stage = Stage(0.5)
  stage.advance(60.0)
  stage.resize(2)
  expect stage.world.colony.parents() == Stage(2).world.colony.parents()
}
