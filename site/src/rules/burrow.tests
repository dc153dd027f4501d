fn Burrow.wait(edit self, ticks: Int) {
  for _ in 0..ticks { @digest() }
}

// A chick that has had this many fish, and has just finished all but `belly` of them.
pub fn chick_that_has(had: Int, belly: Int) -> Burrow {
  Burrow { had, growth: (had - belly) * 1200 }
}

test "a chick takes as many of three fish as its belly and its nine allow" {
  (had, belly, taken) = each((0, 0, 3), (5, 2, 2), (8, 1, 1), (4, 4, 0), (9, 1, 0))
  var burrow = chick_that_has(had, belly)
  expect burrow.feed(3) == taken
  expect burrow.had == had + taken and burrow.belly() == belly + taken
}

test "three fish last a new chick 3,600 ticks, and then it stops growing" {
  var burrow = Burrow()
  expect burrow.is_hungry() and burrow.feed(3) == 3
  burrow.wait(3599)
  expect not burrow.is_hungry()
  burrow.wait(1)
  expect burrow.is_hungry() and burrow.growth == 3600
  burrow.wait(60 * 60)
  expect burrow.is_hungry() and burrow.growth == 3600 and burrow.had == 3
}

test "a chick that's never empty fledges 10,800 ticks after its first fish" {
  var burrow = Burrow(), taken = 0
  burrow.wait(500)
  for _ in 0..10_800 {
    expect burrow.fledged == 0
    taken += burrow.feed(1)
    burrow.digest()
  }

  expect taken == 9 and burrow.fledged == 1
  expect burrow.is_hungry() and burrow.had == 0 and burrow.growth == 0
}

type Offer = Int where 0 <= it <= 3
type Pause = Int where 0 <= it <= 5000

// The model keeps the ticks that each fish in the belly has left.
test "a burrow agrees with a plain queue of fish" (visits: List<(Offer, Pause)>) {
  var burrow = Burrow(), belly = List<Int>(), digested = 0, fledged = 0
  for (offered, pause) in visits {
    var taken = 0
    while taken < offered and belly.size < 4 and digested + belly.size < 9 {
      belly.push(20 * 60)
      taken += 1
    }

    expect burrow.feed(offered) == taken
    burrow.wait(pause)
    for _ in 0..pause {
      if belly.is_empty() { break }
      belly[0] -= 1
      if belly[0] > 0 { continue }
      belly.remove(0)
      digested += 1
      if digested == 9 { (digested, fledged) = (0, fledged + 1) }
    }

    expect (burrow.belly(), burrow.had, burrow.fledged)
      == (belly.size, digested + belly.size, fledged)
  }
}
