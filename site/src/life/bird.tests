import shading { vec2 }
import ../rules/diver { full_lungs }
import ../rules/ice { ice_from }

fn bird_with_goal(goal: Vec2) -> Bird {
  var dice = Dice(1)
  Bird { ..Bird(50, 200, edit dice), plan: Plan { place: goal, source: :own_catch } }
}

// Lets a rested bird paddle from `x` until it's ready to dive, for a minute at most. Returns where
// it was after each tick.
fn Bird.paddle_from(edit self, x: F32, ice: Ice, sea_width: F32 = 200) -> List<F32> {
  var diver = Diver.afloat(across_at(x), full_lungs), track = List<F32>()
  while track.size < 60 * 60 and not @is_ready(diver, ice) {
    diver.act(@paddle(meters(diver.spot.x), 0, ice, sea_width), ice)
    @pass_time(diver)
    track.push(meters(diver.spot.x))
  }

  track
}

test "a bird paddles toward its goal at about 3.5 meters a second, until it's near enough" {
  var bird = bird_with_goal(vec2(100, 20))
  track = bird.paddle_from(50, Ice())
  expect 16 < track[7 * 60] - track[2 * 60] < 19
  expect 88 < track[track.size - 1] < 89
}

test "a bird that copies a catch from the top corner of the sea still gets to dive" {
  var dice = Dice(1)
  for x in [F32(1.3), 58.7] {
    for _ in 0..200 {
      teacher = Success { bird: 1, x: 30, fish: 3, caught_at: vec2(x, 3) }
      plan = Plan.copied(30, 0, [teacher], 60, edit dice) else panic("its beak is fuller")
      var bird = bird_with_goal(plan.place)
      expect bird.paddle_from(30, Ice(), sea_width: 60).size < 10 * 60
    }
  }
}

test "a bird whose goal is under a floe walks to the nearer edge, and dives from open water" {
  ice = ice_from(4000, 12_000)
  var bird = bird_with_goal(vec2(90, 60))
  track = bird.paddle_from(70, ice)
  expect 120 <= track[track.size - 1] < 121
}

test "a bird with a full beak always goes back, and one with less now and then tries elsewhere" {
  var dice = Dice(1), probes = [0, 0, 0, 0]
  for fish in 1..=3 {
    for _ in 0..500 {
      var bird = bird_with_goal(vec2(50, 20))
      bird.note_catch(vec2(70, 44))
      bird.come_up(60, fish, 200, edit dice)
      if bird.plan.source == :probe {
        probes[fish] += 1
      } else {
        expect bird.plan.place == vec2(70, 44)
      }
    }
  }

  expect 70 < probes[1] < 130 and 70 < probes[2] < 130 and probes[3] == 0
}

test "most birds that come up empty copy a neighbor, and then keep to that plan" {
  var dice = Dice(1), copiers = 0
  teacher = Success { bird: 1, x: 55, fish: 2, caught_at: vec2(60, 30) }
  for _ in 0..200 {
    var bird = bird_with_goal(vec2(50, 20)), changes = 0
    bird.come_up(50, 0, 200, edit dice)
    for _ in 0..13 * 60 {
      plan = copy bird.plan
      bird.watch(50, 0, [teacher], 200, edit dice)
      if bird.plan != plan { changes += 1 }
    }

    expect changes <= 1
    copiers += changes
  }

  expect 140 < copiers < 180
}

test "a bird that's waiting beside a floe keeps off it" {
  ice = ice_from(4000, 12_000)
  expect push_of_ice(39, ice) < 0 and push_of_ice(121, ice) > 0 and push_of_ice(30, ice) == 0
}

test "a bird thinks a new plan over for 1.5 seconds, even if it's already in place" {
  var bird = bird_with_goal(vec2(50, 20))
  expect 90 <= bird.paddle_from(50, Ice()).size <= 91
}

test "a bird that has just caught a fish can't strike again at once" {
  var bird = bird_with_goal(vec2(50, 20))
  bird.note_catch(vec2(50, 20))
  expect not bird.dive.can_strike()
}
