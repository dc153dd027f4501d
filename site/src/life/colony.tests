// A colony whose wishes a test can get at on their way to the sea.
data Trial { colony: Colony, shoals: Shoals, dice: Dice }

fn Trial.new(seed: u32) -> Trial {
  var dice = Dice(seed)
  Trial { shoals: Shoals(60, 13, edit dice), colony: Colony(60, 13, edit dice), dice }
}

// A bird that `is_refused` picks wishes for a stroke of no length, which the sea never grants.
fn Trial.step(edit self, is_refused: fn(Int) -> Bool) {
  @shoals.step(0, @colony.places_under_water(), edit @dice)
  var wishes = @colony.wishes(@shoals, 0, edit @dice)
  for bird, diver in @colony.sea.divers {
    if is_refused(bird) { wishes[bird] = :swim(diver.spot, :descending) }
  }

  _ = @colony.carry_out(wishes, edit @shoals, edit @dice)
}

test "a bird that is refused a dive goes on showing its catch, and dives when it may" {
  var trial = Trial(1)
  for _ in 0..50 * 60 {
    (divers, beaks) = (copy trial.colony.sea.divers, copy trial.shoals.stock.beaks)
    trial.step(bird => divers[bird].air == full_lungs and beaks[bird] > 0)
  }

  shown = trial.colony.successes(trial.shoals.stock).sum(success => success.fish)
  expect shown > 15 and trial.shoals.stock.eaten == 0

  for _ in 0..20 * 60 { trial.step(_ => false) }
  expect trial.shoals.stock.eaten >= shown
}

// Every so many ticks, one bird is refused, or all of them are.
type Period = Int where 1 <= it <= 300

test "the colony carries on, whichever of its wishes are refused" (
  seed: u32,
  period: Period,
  unlucky: u8?,
) {
  var trial = Trial(seed)
  for tick in 0..30 * 60 {
    trial.step(bird => tick % period == 0 and (unlucky.map(n => Int(n) % 13) else bird) == bird)
    for number, bird in trial.colony.birds {
      expect (bird.last_catch is none) == (trial.shoals.stock.beaks[number] == 0)
    }
  }
}

test "a resting bird shows the others where it really caught its last fish" {
  var trial = Trial(1), shown = 0
  for _ in 0..40 * 60 {
    trial.step(_ => false)
    for success in trial.colony.successes(trial.shoals.stock) {
      expect success.caught_at == trial.colony.birds[success.bird].last_catch
      expect success.x == trial.colony.place(success.bird).x
      shown += 1
    }
  }

  expect shown > 1000
}

test "a bird sees only a few meters, and less in the deep and at night" {
  (noon, midnight) = (F32(100), F32(220))
  expect sight(5, noon) == 8 and sight(80, noon) == 6 and sight(5, midnight) == 6
}

test "floating birds that are too close push each other apart" {
  var dice = Dice(1)
  (crowded, roomy) = (Colony(6, 2, edit dice), Colony(60, 2, edit dice))
  expect crowded.jostle(0) < 0 and crowded.jostle(1) > 0 and roomy.jostle(0) == 0
}
