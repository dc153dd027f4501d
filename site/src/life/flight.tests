import ../rules/ice { Across, Ice }

// Flies to the goal, and returns the bird's height after each tick. No wish may be refused.
fn fly(edit diver: Diver, goal: Aloft) -> List<Int> {
  var heights = List<Int>()
  while heights.is_empty() or Aloft { x: diver.spot.x, height: diver.height } != goal {
    wish = toward(goal, diver, heights.size)
    diver.act(wish, Ice())
    expect wish == :fly(Aloft { x: diver.spot.x, height: diver.height }) and heights.size < 15 * 60
    heights.push(diver.height)
  }

  heights
}

test "a bird crosses 100 meters in about 5 seconds, well above the water" {
  var diver = Diver.afloat(2000, 0)
  heights = fly(edit diver, Aloft { x: 12_000, height: 0 })
  expect 280 < heights.size < 360 and 800 < heights[heights.size / 2] <= 900
}

test "a bird that's bound for the very place where it floats still takes off and lands" {
  var diver = Diver.afloat(2000, 0)
  expect fly(edit diver, Aloft { x: 2000, height: 0 }) == [10, 0]
}

test "a bird gets from anywhere to any place in the air and back, and lands only at the end" (
  from: Across,
  perch: Aloft,
  to: Across,
) {
  var diver = Diver.afloat(from, 0)
  for goal in [perch, Aloft { x: to, height: 0 }] {
    heights = fly(edit diver, goal)
    expect heights[..heights.size - 1].all(height => height > 0)
  }
}
