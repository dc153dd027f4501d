fn school_at(center: Vec2) -> School {
  var dice = Dice(1)
  School(center, edit dice)
}

fn School.count_near(self, place: Vec2, radius: F32) -> Int {
  @fish.count(fish => (fish.at - place).length() < radius)
}

test "the fish follow their school when it is moved" {
  var school = school_at(vec2(30, 20))
  school.move_to(vec2(80, 60), 100)
  for _ in 0..400 { school.swim([]) }
  expect school.count_near(vec2(80, 60), 12) == fish_per_school
}

test "a school can't be moved out of the sea" {
  var school = school_at(vec2(30, 20))
  school.move_to(vec2(-50, -50), 100)
  expect school.center == vec2(8, 8)
  school.move_to(vec2(500, 500), 100)
  expect school.center == vec2(92, 75)
}

test "the fish make room around a bird" {
  bird = vec2(30, 20)
  var calm = school_at(bird), hunted = school_at(bird)
  for _ in 0..120 {
    calm.swim([])
    hunted.swim([bird])
  }

  expect calm.count_near(bird, 1.5) > 5 and hunted.count_near(bird, 1.5) == 0
}

test "a school climbs as night falls" {
  var school = school_at(vec2(50, 40)), dice = Dice(1)
  for tick in 130 * 60..190 * 60 { school.wander(F32(tick) / 60, 100, edit dice) }
  expect school.center.y < 36
}
