import shading { vec2 }
import ./stage { Input }

test "the tally counts every fish that has been caught, whether or not it has been swallowed" {
  stage = Stage(1)
  (diving, caught) =
    (stage.world.colony.places_under_water().size, stage.world.curtain.catches.size)
  expect 0 < stage.world.shoals.stock.eaten < caught
  expect Report.about(stage).tally
    == "{diving} diving · {22 - diving} resting · {caught} fish caught"
}

test "the warning shows for ice that is waiting, and not for ice that is only on its way" {
  var stage = Stage(1)
  stage.handle(:command(:ice_left))
  expect Report.about(stage).warning == "" and Report.about(stage).has_room_for_ice

  for input in [Input.command(:melt_ice), :press(vec2(0.01, 0.2)), :move(vec2(1, 0.2))] {
    stage.handle(input)
  }

  stage.advance(0.02)
  expect Report.about(stage).warning.starts_with("The ice is waiting.")
  expect not Report.about(stage).has_room_for_ice
}
