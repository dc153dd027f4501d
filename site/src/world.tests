import shading { Vec2, vec2 }

fn World.run_for(edit self, seconds: Int) {
  for _ in 0..seconds * 60 { @step() }
}

// Runs the world with its two schools pinned to one depth, and returns the depths of the birds'
// plans, leaving out the probes.
fn World.plans_after_holding_fish_at(edit self, depth: F32, seconds: Int) -> List<F32> {
  for _ in 0..seconds * 60 {
    for school in 0..2 {
      @shoals.move_school(school, vec2(25 + F32(school) * 40, depth))
    }

    @step()
  }

  @colony.birds.filter(bird => bird.plan.source != :probe).map(bird => bird.plan.place.y)
}

fn median(values: [F32]) -> F32 { values.sorted_by(value => value)[values.size / 2] }

test "the birds learn where the fish are, and learn again when they are moved deeper" {
  var world = World(90)
  shallow = world.plans_after_holding_fish_at(18, 70)
  expect shallow.size > 12 and 13 < median(shallow) < 23

  deep = world.plans_after_holding_fish_at(50, 120)
  expect deep.size > 12 and 44 < median(deep) < 56
}

test "fish at the very bottom are all but out of reach" {
  var near = World(90), far = World(90)
  _ = near.plans_after_holding_fish_at(30, 120)
  _ = far.plans_after_holding_fish_at(90, 120)
  expect far.shoals.stock.eaten * 20 < near.shoals.stock.eaten
}

test "birds only copy a neighbor whose beak is fuller than their own" {
  var world = World(90), copies = 0
  for _ in 0..120 * 60 {
    (beaks, plans) = (copy world.shoals.stock.beaks, world.colony.birds.map(bird => bird.plan))
    world.step()
    for number, bird in world.colony.birds {
      if bird.plan != plans[number] and bird.plan.source is :neighbor(other) {
        expect beaks[other] > beaks[number]
        expect (world.colony.place(other) - world.colony.place(number)).length() < 35
        copies += 1
      }
    }
  }

  expect copies > 10
}

test "through a whole day and night, every bird keeps diving and gets something to eat" {
  var world = World(70)
  var longest_rest: F32 = 0, has_eaten = List.filled(world.colony.birds.size, false)
  for _ in 0..240 {
    world.run_for(1)
    for number, bird in world.colony.birds {
      longest_rest = max(longest_rest, bird.afloat_for)
      if world.shoals.stock.beaks[number] > 0 { has_eaten[number] = true }
    }
  }

  expect longest_rest < 20 and has_eaten.all(it => it)
  expect world.shoals.swimming().size > 150
}

test "a fish is only ever caught by a bird that is chasing it, and is beside it" {
  var world = World(70), catches = 0
  for _ in 0..40 * 60 {
    before = copy world.shoals.stock.fates
    world.step()
    for number, fate in world.shoals.stock.fates {
      if fate != before[number] and fate is :held(bird) {
        fish = world.shoals.schools[number / 190].fish[number % 190]
        expect (fish.at - world.colony.place(bird)).length() < 1
        expect world.colony.sea.divers[bird].effort == :chasing
        catches += 1
      }
    }
  }

  expect catches > 20
}

test "a bird turns back as soon as its beak is full" {
  var world = World(70), full_beaks = 0
  for _ in 0..40 * 60 {
    beaks = copy world.shoals.stock.beaks
    world.step()
    for number, diver in world.colony.sea.divers {
      if diver.is_under() and beaks[number] == 3 and world.shoals.stock.beaks[number] == 3 {
        expect diver.effort == :returning
        full_beaks += 1
      }
    }
  }

  expect full_beaks > 0
}
