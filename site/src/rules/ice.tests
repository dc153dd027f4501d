// A sea that has just one floe.
pub fn ice_from(left: Across, right: Across) -> Ice {
  Ice.from_floes([Floe { left, right }]) else panic("one floe is never crowded")
}

fn two_floes() -> Ice {
  floes = [Floe { left: 5000, right: 9000 }, Floe { left: 1000, right: 3000 }]
  Ice.from_floes(floes) else panic("these floes are well apart")
}

test "open water is its own nearest opening, right up to a floe's edge" (x: Across) {
  expect Ice().nearest_opening(x) == x
  expect two_floes().nearest_opening(3000) == 3000
  expect two_floes().nearest_opening(4000) == 4000
}

test "under a floe, the nearest opening is the nearer edge" {
  expect two_floes().nearest_opening(1001) == 1000
  expect two_floes().nearest_opening(2001) == 3000
  expect two_floes().nearest_opening(6999) == 5000
  expect two_floes().nearest_opening(7001) == 9000
}

test "floes have to leave a lead between them" {
  first = Floe { left: 1000, right: 3000 }
  expect Ice.from_floes([first, Floe { left: 3600, right: 5000 }]) is not none
  expect Ice.from_floes([first, Floe { left: 3599, right: 5000 }]) is none
  expect Ice.from_floes([first, first]) is none
}
