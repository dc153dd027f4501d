import shading { vec2 }
import ./stage { Input }

test "the tally counts every fish that has been caught, whether or not it has been swallowed" {
  stage = Stage(1)
  (diving, caught) =
    (stage.world.colony.places_under_water().size, stage.world.curtain.catches.size)
  expect 0 < stage.world.shoals.stock.eaten < caught
  flying = stage.world.colony.parents().count(parent => parent.errand.is_away)
  expect flying > 0 and stage.world.colony.parents().any(parent => parent.burrow.had > 0)
  expect Report.about(stage).tally
    == "{diving} diving · {22 - diving - flying} resting · {flying} flying · {caught} fish caught"
}

test "the counts always add up to all the birds, and the second line counts the chicks" {
  set_time_limit(120s)
  (aspect, birds, chicks) = each((F32(1280) / 720, 40, 10), (F32(390) / 700, 13, 3))
  var stage = Stage(aspect), fledged = 0
  for _ in 0..300 {
    before = stage.world.colony.parents()
    stage.advance(1.0)
    (report, parents) = (Report.about(stage), stage.world.colony.parents())
    expect report.tally.words().list().filter_map(word => word.to_int())[..3].sum() == birds

    hungry = parents.count(parent => parent.burrow.growth == parent.burrow.had * 1200)
    for k, parent in parents {
      if parent.burrow.growth < before[k].burrow.growth { fledged += 1 }
    }

    expect report.chicks == "{hungry} of {chicks} chicks hungry · {fledged} fledged"
  }

  expect fledged > 1
}

test "the warning shows for ice that is waiting, and not for ice that is only on its way" {
  var stage = Stage(1)
  stage.handle(:command(:ice_left))
  expect Report.about(stage).warning == "" and Report.about(stage).has_room_for_ice

  for input in [Input.command(:melt_or_bring_back), :press(vec2(0.01, 0.2)), :move(vec2(1, 0.2))] {
    stage.handle(input)
  }

  stage.advance(0.02)
  expect Report.about(stage).warning.starts_with("The ice is waiting.")
  expect not Report.about(stage).has_room_for_ice
}
