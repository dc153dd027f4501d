// The move that puts a school's center at a place.
pub fn center_to(place: Vec2) -> Move { :drag(place, Vec2.zero()) }

fn school_at(center: Vec2) -> School {
  var dice = Dice(1)
  School(center, edit dice)
}

fn School.count_near(self, place: Vec2, radius: F32) -> Int {
  @fish.count(fish => (fish.at - place).length() < radius)
}

test "the fish follow their school when it is moved" {
  var school = school_at(vec2(30, 20))
  school.move(center_to(vec2(80, 60)), is_paused: false, sea_width: 100)
  for _ in 0..400 { school.swim([], 100) }
  expect school.count_near(vec2(80, 60), 12) == fish_per_school
}

test "a school can't be moved out of the sea" {
  var school = school_at(vec2(30, 20))
  school.move(center_to(vec2(-50, -50)), is_paused: false, sea_width: 100)
  expect school.center == vec2(8, 8)
  school.move(center_to(vec2(500, 500)), is_paused: false, sea_width: 100)
  expect school.center == vec2(92, 75)
}

test "the fish make room around a bird" {
  bird = vec2(30, 20)
  var calm = school_at(bird), hunted = school_at(bird)
  for _ in 0..120 {
    calm.swim([], 100)
    hunted.swim([bird], 100)
  }

  expect calm.count_near(bird, 1.5) > 5 and hunted.count_near(bird, 1.5) == 0
}

test "a fish flees a bird that is beside it, however far its school has been dragged" (
  x: u8,
  y: u8,
  pick: u8,
) {
  var school = school_at(vec2(30, 20))
  school.move(center_to(vec2(F32(x), F32(y))), is_paused: false, sea_width: 236)
  number = Int(pick) % fish_per_school
  school.swim([school.fish[number].at + vec2(1, 0)], 236)
  expect school.fish[number].fright > 0.9
}

test "a school climbs as night falls" {
  var school = school_at(vec2(50, 22)), dice = Dice(1)
  for tick in 150 * 60..210 * 60 { school.wander(F32(tick) / 60, 100, edit dice) }
  expect school.center.y < 18
}

test "a hunted school sinks, and one that is left alone keeps near its depth" {
  var hunted = school_at(vec2(50, 35)), calm = school_at(vec2(50, 35)), dice = Dice(1)
  for _ in 0..60 * 60 {
    hunted.swim(List.filled(4, hunted.center), 100)
    calm.swim([], 100)
    hunted.wander(80, 100, edit dice)
    calm.wander(80, 100, edit dice)
  }

  expect hunted.center.y > 41 and 31 < calm.center.y < 39
}

test "fish that are hunted from below don't leave the water" {
  var school = school_at(vec2(50, 8))
  for _ in 0..10 * 60 {
    school.swim([vec2(46, 6), vec2(50, 5), vec2(54, 6)], 100)
    expect school.fish.all(fish => fish.at.y >= 3)
  }
}
