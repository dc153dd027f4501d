// Tests of melting the ice and bringing it back.
import shading { vec2 }
import ../rules/ice { Floe, ice_from }
import ./acts { Act, perform }
import ./command { Command }
import ./stage {
  Stage, have_same_life, laptop_stage, let_ice_settle, move_to, new_stage, offers_ice_back,
  placed_floes, press_at, press_key, square_stage, swipe, tick, wanted_floes,
}

fn paused_laptop_stage() -> Stage {
  var stage = laptop_stage()
  press_key(edit stage, :pause)
  stage
}

// What comes back

test "a second press of M brings the floe back, and leaves every bird, fish and chick as it was" {
  before = paused_laptop_stage()
  var stage = copy before
  expect placed_floes(stage).size == 1 and not offers_ice_back(stage)
  press_key(edit stage, :melt_or_bring_back)
  tick(edit stage)
  expect placed_floes(stage).is_empty() and offers_ice_back(stage) and have_same_life(stage, before)

  press_key(edit stage, :melt_or_bring_back)
  tick(edit stage)
  expect stage.world.colony.sea.ice.floes == before.world.colony.sea.ice.floes
  expect not offers_ice_back(stage) and have_same_life(stage, before)
}

test "three floes go and come back through twenty presses, and can then be handled as before" {
  var stage = laptop_stage()
  swipe(edit stage, vec2(20, 0), vec2(35, 0))
  swipe(edit stage, vec2(150, 0), vec2(170, 0))
  let_ice_settle(edit stage)
  swipe(edit stage, vec2(35, 0), vec2(50, 0))
  let_ice_settle(edit stage)
  floes = placed_floes(stage)
  expect floes.size == 3 and floes[0] == (20, 50) and floes[2] == (150, 170)

  press_key(edit stage, :pause)
  for press in 1..=20 {
    press_key(edit stage, :melt_or_bring_back)
    for _ in 0..60 {
      tick(edit stage)
      expect if press % 2 == 1 {
        placed_floes(stage).is_empty()
      } else {
        placed_floes(stage) == floes
      }
    }
  }

  press_key(edit stage, :pause)
  swipe(edit stage, vec2(30, 0), vec2(40, 0))
  swipe(edit stage, vec2(150, 0), vec2(160, 0))
  press_key(edit stage, :ice_left)
  let_ice_settle(edit stage)
  expect placed_floes(stage)[0] == (24, 54) and placed_floes(stage)[2] == (154, 164)
}

test "a floe that melts on its way comes back where it was going" {
  var stage = paused_laptop_stage()
  start = placed_floes(stage)
  press_key(edit stage, :ice_right)
  stage.advance(1.0)
  press_key(edit stage, :ice_left)
  tick(edit stage)
  expect placed_floes(stage)[0].0 > start[0].0

  press_key(edit stage, :melt_or_bring_back, times: 2)
  tick(edit stage)
  expect placed_floes(stage) == start
}

test "the arrow keys don't move melted ice" {
  var stage = paused_laptop_stage()
  start = placed_floes(stage)
  for command in [
    Command.melt_or_bring_back,
    :ice_right,
    :ice_right,
    :ice_right,
    :melt_or_bring_back,
  ] {
    press_key(edit stage, command)
    stage.advance(1.0)
  }

  expect placed_floes(stage) == start
}

test "ice can be melted while it's being dragged" {
  var stage = square_stage()
  press_at(edit stage, vec2(60, 0))
  press_key(edit stage, :melt_or_bring_back)
  stage.handle(:move(vec2(0.1, 0.2)))
  expect wanted_floes(stage).is_empty()
}

test "a floe that melts in the hand comes back where it was dragged to, and not in the hand" {
  var stage = square_stage()
  press_at(edit stage, vec2(60, 0))
  move_to(edit stage, vec2(40, 0))
  press_key(edit stage, :melt_or_bring_back, times: 2)
  move_to(edit stage, vec2(20, 0))
  expect wanted_floes(stage) == [Floe { left: 3460, right: 5020 }]
}

// When melted ice is forgotten

test "a floe that's frozen after a melt takes the place of the melted ones" {
  var stage = paused_laptop_stage()
  expect placed_floes(stage)[0].0 < 106 and 116 < placed_floes(stage)[0].1
  press_key(edit stage, :melt_or_bring_back)
  swipe(edit stage, vec2(106, 0), vec2(116, 0))
  tick(edit stage)
  expect not offers_ice_back(stage)

  press_key(edit stage, :melt_or_bring_back, times: 2)
  tick(edit stage)
  expect placed_floes(stage) == [(106, 116)] and wanted_floes(stage).size == 1
}

test "Add ice forgets the melted floes, but a tap on the water and a small resize don't" {
  var stage = paused_laptop_stage()
  press_key(edit stage, :melt_or_bring_back)
  swipe(edit stage, vec2(110, 0), vec2(110.5, 0))
  stage.resize(1.5)
  expect offers_ice_back(stage)

  press_key(edit stage, :add_ice)
  added = wanted_floes(stage)
  expect added.size == 1 and not offers_ice_back(stage)
  press_key(edit stage, :melt_or_bring_back, times: 2)
  expect wanted_floes(stage) == added
}

test "melted ice stays away for five minutes and can still come back, but not in a new sea" {
  set_time_limit(120s)
  var stage = laptop_stage()
  start = placed_floes(stage)
  press_key(edit stage, :melt_or_bring_back)
  stage.advance(300.0)
  expect placed_floes(stage).is_empty() and offers_ice_back(stage)

  var turned = copy stage
  turned.resize(F32(390) / 700)
  expect placed_floes(turned).size == 1 and not offers_ice_back(turned)

  press_key(edit stage, :melt_or_bring_back)
  let_ice_settle(edit stage)
  expect placed_floes(stage) == start
}

// None stands for a press of M, which would be rare among the acts.
test "whatever the viewer does between presses, M brings back just what it melted" (
  seed: u32,
  acts: List<Act?>,
) {
  set_time_limit(240s)
  var stage = new_stage(104, 1, seed: seed), melted = List<Floe>()
  press_key(edit stage, :add_ice)
  stage.advance(8.0)
  press = Act.key(:melt_or_bring_back)
  for act in acts.map(act => act else press) {
    before = copy stage
    perform(edit stage, act)
    if act == press {
      expect wanted_floes(stage) == melted and have_same_life(stage, before)
      melted = wanted_floes(before)

      // A floe is only missing if it would put a bird in peril all by itself.
      sea = stage.world.colony.sea
      expect sea.ice.floes == wanted_floes(stage).filter(floe => {
        alone = ice_from(floe.left, floe.right)
        sea.divers.all(diver => diver.is_safe(alone))
      })
    } else if not wanted_floes(stage).is_empty() {
      melted.clear()
    }

    expect offers_ice_back(stage) == (melted.size > 0)
    stage.advance(0.25)
  }
}
