test "a day lasts four minutes, and is mostly light" {
  for second in 0..240 {
    expect (daylight(F32(second)) - daylight(F32(second + 2400))).abs() < 0.01
  }

  light = List.filled_by(240, second => daylight(F32(second)))
  expect light.has(0) and light.count(level => level == 1) > 100
}
