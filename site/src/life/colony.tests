import ../rules/burrow { Burrow, chick_that_has }
import ../rules/diver { Spot }
import ../rules/ice { ice_from }
import ./parent { Errand, with_chick }
import ./shoals { Prey }

// A colony whose wishes a test can get at on their way to the sea.
data Trial { colony: Colony, shoals: Shoals, dice: Dice }

fn Trial.new(seed: u32) -> Trial {
  var dice = Dice(seed)
  Trial { shoals: Shoals(60, 13, edit dice), colony: Colony(60, 13, edit dice), dice }
}

// A bird that `is_refused` picks wishes for a stroke of no length, which the sea never grants.
fn Trial.step(edit self, is_refused: fn(Int) -> Bool) {
  @shoals.step(0, @colony.places_under_water(), edit @dice)
  var wishes = @colony.wishes(@shoals, 0, edit @dice)
  for bird, diver in @colony.sea.divers {
    if is_refused(bird) { wishes[bird] = :swim(diver.spot, :descending) }
  }

  _ = @colony.carry_out(wishes, edit @shoals, edit @dice)
}

test "a bird that is refused a dive goes on showing its catch, and dives when it may" {
  var trial = Trial(1)
  for _ in 0..50 * 60 {
    (divers, beaks) = (copy trial.colony.sea.divers, copy trial.shoals.stock.beaks)
    trial.step(bird => divers[bird].air == full_lungs and beaks[bird] > 0)
  }

  shown = trial.colony.successes(trial.shoals.stock).sum(success => success.fish)
  fed = trial.colony.parents().sum(parent => parent.burrow.had)
  expect shown > 15 and trial.shoals.stock.eaten == fed

  for _ in 0..20 * 60 { trial.step(_ => false) }
  expect trial.shoals.stock.eaten >= fed + shown
}

// Every so many ticks, one bird is refused, or all of them are.
type Period = Int where 1 <= it <= 300

test "the colony carries on, whichever of its wishes are refused" (
  seed: u32,
  period: Period,
  unlucky: u8?,
) {
  var trial = Trial(seed)
  for tick in 0..30 * 60 {
    trial.step(bird => tick % period == 0 and (unlucky.map(n => Int(n) % 13) else bird) == bird)
    for number, bird in trial.colony.birds {
      expect (bird.last_catch is none) == (trial.shoals.stock.beaks[number] == 0)
    }
  }
}

test "a resting bird shows the others where it really caught its last fish" {
  var trial = Trial(1), shown = 0
  for _ in 0..40 * 60 {
    trial.step(_ => false)
    for success in trial.colony.successes(trial.shoals.stock) {
      expect success.caught_at == trial.colony.birds[success.bird].last_catch
      expect success.x == trial.colony.place(success.bird).x
      shown += 1
    }
  }

  expect shown > 1000
}

test "a bird sees only a few meters, and less in the deep and at night" {
  (noon, midnight) = (F32(100), F32(220))
  expect sight(5, noon) == 8 and sight(80, noon) == 6 and sight(5, midnight) == 6
}

test "floating birds that are too close push each other apart" {
  var dice = Dice(1)
  (crowded, roomy) = (Colony(6, 2, edit dice), Colony(60, 2, edit dice))
  expect crowded.jostle(0) < 0 and crowded.jostle(1) > 0 and roomy.jostle(0) == 0
}

// Of these four birds, only the parent, which is the last, ever dives.
fn family() -> Trial {
  var dice = Dice(1)
  Trial { shoals: Shoals(100, 4, edit dice), colony: Colony(100, 4, edit dice), dice }
}

fn Trial.diver(self) -> Diver { @colony.sea.divers[3] }

fn Trial.beak(self) -> Int { @shoals.stock.beaks[3] }

fn Trial.parent(self) -> Parent {
  @colony.birds[3].parent else panic("the fourth bird has a chick")
}

fn Trial.give_chick(edit self, burrow: Burrow) {
  @colony.birds[3].parent = with_chick(@parent(), burrow)
}

fn Trial.run(edit self, ticks: Int) {
  for _ in 0..ticks { @step(bird => bird != 3) }
}

fn Trial.run_until(edit self, is_done: fn(Trial) -> Bool) {
  for _ in 0..40 * 60 {
    if is_done(self) { return }
    @run(1)
  }

  panic("it didn't happen")
}

// Takes the parent straight down and up, which costs 3 units a centimeter. It comes up with this
// many fish, which it caught at 55 meters across.
fn Trial.dive(edit self, depth: Int, fish: Int) {
  var wishes = @colony.sea.divers.map(diver => Wish.rest(diver.spot.x))
  while @diver().air < full_lungs { _ = @colony.carry_out(wishes, edit @shoals, edit @dice) }
  for swum in 20..=2 * depth by 20 {
    to = Spot { x: @diver().spot.x, depth: depth - (swum - depth).abs() }
    wishes[3] = :swim(to, if swum <= depth { :descending } else { :returning })
    _ = @colony.carry_out(wishes, edit @shoals, edit @dice)
    while to.depth == depth and @beak() < fish {
      number = @shoals.stock.fates.find(:swimming) else panic("there are plenty")
      _ = @shoals.seize(Prey { number, at: vec2(55, 30), velocity: Vec2.zero() }, 3)
      @colony.birds[3].note_catch(vec2(55, 30))
    }
  }
}

test "one bird in four, rounded down, is a parent with a new chick" {
  var dice = Dice(1)
  for (birds, chicks) in [(3, 0), (4, 1), (13, 3), (40, 10), (51, 12)] {
    parents = Colony(236, birds, edit dice).parents()
    expect parents.size == chicks and parents.all(parent => parent.burrow == Burrow())
  }
}

test "a parent gives what its chick can take, makes no second trip, and swallows the rest" {
  (had, belly, taken) = each((5, 2, 2), (8, 1, 1))
  var trial = family()
  trial.give_chick(chick_that_has(had, belly))
  trial.dive(6000, 3)
  trial.run_until(now => now.parent().errand == :feeding)
  expect trial.parent().burrow.had == had + taken and trial.beak() == 3 - taken
  expect (trial.colony.place(3) - trial.parent().chick_place).length() < 3

  trial.run_until(now => now.diver().is_resting())
  trial.give_chick(Burrow())
  while not trial.diver().is_under() {
    expect trial.diver().is_resting() and trial.beak() == 3 - taken
    trial.run(1)
  }

  expect trial.beak() == 0 and trial.shoals.stock.eaten == 3 and trial.parent().burrow.had == 0
}

test "a parent whose chick is full after three seconds stays, though room comes a second later" {
  var trial = family(), chick = chick_that_has(4, 4)
  for _ in 0..1200 - 240 { chick.digest() }
  trial.give_chick(chick)
  trial.dive(6000, 3)
  trial.run(239)
  expect trial.parent().burrow.belly() == 4
  trial.run_until(now => not now.diver().is_resting())
  expect trial.diver().is_under() and trial.parent().burrow.belly() == 3
}

test "after the shortest dive, a parent still floats for three seconds" {
  var trial = family()
  trial.give_chick(chick_that_has(1, 1))
  trial.dive(20, 0)
  for _ in 0..180 {
    expect trial.diver().is_resting()
    trial.run(1)
  }
}

test "a parent takes off 180 ticks after it comes up, and gets its breath back in the air" {
  var trial = family()
  trial.dive(6000, 3)
  expect trial.diver().is_resting() and trial.diver().air == 6000
  trial.run(179)
  expect trial.diver().is_resting()
  trial.run(1)
  expect trial.diver().is_flying() and trial.diver().air == 11_400
  trial.run(419)
  expect trial.diver().air == 23_970
  trial.run(1)
  expect trial.diver().air == 24_000
}

test "a parent flies back to its plan, but scouts after every third feeding" {
  var trial = family()
  for feeding in 1..=6 {
    trial.give_chick(Burrow())
    trial.dive(2000, 3)
    trial.run_until(now => now.parent().errand == :feeding)
    trial.run_until(now => now.parent().errand != :feeding)
    is_third = feeding == 3 or feeding == 6
    expect trial.parent().errand == if is_third { Errand.scouting } else { :flying_back }

    trial.run_until(now => not now.diver().is_flying())
    plan = trial.colony.birds[3].plan
    expect trial.diver().is_resting() and trial.diver().spot.x == across_at(plan.place.x)
    expect if is_third { plan.source == :probe } else { plan.place == vec2(55, 30) }
  }
}

test "a parent whose landing place is frozen over lands at the floe's nearer end" {
  var trial = family()
  trial.dive(6000, 3)
  trial.run_until(now => now.parent().errand == :flying_back)
  x = each(9000, 5600, 5510)
  trial.run_until(now => now.diver().spot.x <= x)
  ice = ice_from(4000, 8000)
  expect trial.diver().is_flying() and trial.colony.place_ice(ice) is none
  trial.run_until(now => not now.diver().is_flying())
  expect trial.diver().is_resting() and trial.diver().spot.x == 4000
}

test "a parent takes off from a floe that has slid under it" {
  var trial = family()
  trial.dive(6000, 3)
  trial.run(179)
  ice = ice_from(600, 9400)
  expect trial.colony.place_ice(ice) is none and not ice.is_open(trial.diver().spot.x)
  trial.run(1)
  expect trial.diver().is_flying()
}
